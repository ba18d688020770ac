// Who has bought what.
import ./bitmap { Bitmap }

// `buyers` has a bitmap for each product, whose members are positions in `shoppers`.
pub data History { shoppers: List<Text>, buyers: List<Bitmap> }
