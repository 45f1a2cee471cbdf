# Notes

## Open questions about the spec

1. **How thin is too thin?** The spec gives no number. A size needs three comparable shoppers who
   kept it, more of them than sent it back for its fit, and a clear lead. A tie gives no size.
2. **Does a gift that came back as too small rule that size out?** "Gifts never count" says no, and
   "never suggests a size this shopper returned as too small" says yes. To honor both, such a gift
   never steers the answer to another size, but if its size would have won, no size is given.
3. **Who is comparable?** Someone who kept the same size as the shopper in more of their other
   garments in common than they kept a different size. One garment in common can be enough.
4. **When does a product run small?** When at least five of its buyers, and a fifth of them all,
   found it too small, and they are at least twice as many as found it too large.
5. **Are sizes always in one order?** The service assumes so, and takes "too short" as too small and
   "too long" as too large. That is rough for waist-and-leg sizes, where one return can rule out
   sizes that would have fitted.

## Rules that must always hold

1. I'm never offered a size of a garment that I sent back as too small, nor a smaller one.
2. Nothing counts as kept while its buyer can still return it, or once they have.
3. A gift says nothing about anyone's size.
4. Each comparable shopper has one vote, however much they bought and however often it was reported.
5. When the evidence is thin, I get no size rather than a guess.
6. Only the order system can change what was bought or returned, and nobody is shown another
   shopper's purchases, only counts.
