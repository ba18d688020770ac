// The products that are worth considering for one store. A chain may list far more than any store
// sells, so a store's history, search and range know only these, each by its number among them.
import ./shelf { Product }

// Their positions in the whole list. They keep its order, so that ties go the same way.
pub type Candidates { pub readonly positions: List<Size> }
  claim every j in 0..@positions.size {
    every i in 0..j { @positions[i] < @positions[j] }
  }

pub fn Candidates.of(positions: Set<Size>) -> Candidates {
  claim every position: Size { result.positions.has(position) == positions.has(position) }

  Candidates { positions: positions.keys().sorted() }
}

pub fn Candidates.count(self) -> Size { @positions.size }

// All other products share the number after the last.
pub fn Candidates.number_of(self, position: Size) -> Size {
  claim if @positions.has(position) {
    result < @count() and @positions[result] == position
  } else {
    result == @count()
  }

  number = @positions.partition_point(each => each < position)
  if @positions.get(number) == position { number } else { @count() }
}

// `selected` are the candidates, in order.
pub spec fn Candidates.are(self, selected: [Product], products: [Product]) -> Bool {
  selected.size == @count() and every number, position in @positions {
    position < products.size and selected[number] == products[position]
  }
}

pub fn Candidates.among(self, products: [Product]) -> List<Product> {
  claim @are(result, products)

  @positions.map(position => products[position])
}
