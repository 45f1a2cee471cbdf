# Notes

## Open questions about the spec

None.

## Rules that must always hold

A garment is a whole cut, or a product that's in none.

1. I'm never offered a size that I sent back as too small, in any product of this garment, even if an
   older, numbered report arrives late. If I bought it for myself, I'm not offered a smaller one either.
2. I'm never offered a size that this product isn't made in.
3. Nothing counts as kept while its buyer can still return it, or once they have. If the page says that
   I kept a size before, I did, and I bought it for myself.
4. A gift says nothing about anyone's size. All it can do is withhold its own, by rule 1.
5. Each comparable shopper has one vote, however much they bought and however often it was reported.
   What I kept of a garment never changes its votes, nor a size that they give me.
6. When the evidence is thin, I get no size rather than a guess. So whatever I've sent back, the votes
   never give me a size with fewer than a tenth as many keepers as another supported size. A size that I
   kept myself is evidence enough.
7. Only the order system can change what was bought or returned, and nobody is shown another
   shopper's purchases, only counts. The storefront may be told the size that I last kept, for my page.
8. If each report has its own version, then once all have been accepted, a purchase and its return
   each stand as their highest version says, whatever order they came in, however often, and even if
   they came at the same moment.
9. A product is in one cut at most, and its chart always matches that cut's, even when merchandisers
   write at the same moment.
10. However busy the product pages and reports are, the order system can record purchases and returns.
    Nor does a rush on one garment hold up the others' pages, whatever its id is.
11. However my shop's catalog and history grew, pages and reports answer in about the time that they
    would in any shop with the same purchases.

## Other rules

Purchases and returns:
- A correction to a purchase replaces its dates and its gift flag, and leaves its return alone. Sending
  it with another shopper, product or size gets 409: cancel it, and use a new id.
- A purchase of a product or a size that isn't in the catalog gets 422, and a return of an unknown
  purchase gets 404. The order system has to send it again later.
- A version in quotes or with an exponent is invalid. Its 400 comes ahead of a 404, 409 or 422.
- When a version is repeated, moments are compared to the microsecond, in whatever time zone they're
  written.
- A return counts even if it's reported after the window.

Recommendations:
- A size that the shopper returned for its fit stays ruled out, even if they later keep one, unless
  the return's reason is corrected. Which sizes are smaller or larger goes by today's chart.
- One garment in common can be enough to make another shopper comparable.
- If a voter's latest purchases were made at the same moment, the vote is for the largest size. If
  that size came back both ways, it's a vote for too small. If it was only too large, the vote is for
  the smallest of them that was too large.
- Voters' returns don't count against the size that a shopper falls back on, however many there are.
- A shopper whom the service has never heard of gets `too_few_votes`, and not an error.
- The storefront is trusted with small counts. It gets the votes even when there are too few for a
  size, though it could work out a voter by asking about several shoppers, and `ruled_out` tells it
  of the shopper's own return.

What runs small:
- A product runs small when at least five of its buyers, and a fifth of them all, found it too small,
  and they are at least twice as many as found it too large.
- The report counts each buyer of a product once, including those who can still return it, and
  leaves out gifts and canceled orders. One who returned it both as too small and as too large is
  in neither count. Its percentage is rounded down, and a page has up to 100 products.

The catalog:
- A chart can gain sizes or be reordered. Dropping a size that was bought gets 409, even if that was
  a gift or was canceled.
- To move a product to another cut, first send its old cut without it. A cut can be emptied, but not
  deleted. To swap two sizes that one of its products has, take that product out first.
- A refused cut names the first product in its list that has that fault.

Requests:
- Ids and sizes are compared exactly, so "m" isn't "M". An id has up to 200 bytes. One that goes in
  a path has no control character, and isn't `.` or `..`. A name or a brand has up to 200
  characters, and a chart up to 200 sizes of up to 40 characters. Nothing limits how many products
  and purchases the retailer's own systems store.
- Each copy of the server counts votes for four pages of one garment at once, or runs four reports,
  and twelve of those in all. (That's a quarter of `SQL_POOL`, and all but four.) The rest wait, and
  get 503 with the code `busy` after 25 s.
- All three token settings are required. A token that's in several has only the first role of
  merchandiser, order system and storefront. The storefront may ask about any shopper, so its token
  belongs on a server, and not in a browser.
