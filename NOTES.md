# Notes

## Open questions about the spec

None.

## Rules that must always hold

1. I'm never offered a size of a garment that I sent back as too small. If I bought it for myself,
   I'm not offered a smaller one either. A garment is a whole cut, or a product that's in none.
2. Nothing counts as kept while its buyer can still return it, or once they have.
3. A gift says nothing about anyone's size. All it can do is withhold its own, by rule 1.
4. Each comparable shopper has one vote, however much they bought and however often it was reported.
5. When the evidence is thin, I get no size rather than a guess. A size that I kept myself is evidence
   enough.
6. Only the order system can change what was bought or returned, and nobody is shown another
   shopper's purchases, only counts. The storefront may be told the size that I last kept, for my page.
7. However busy the product pages and reports are, the order system can record purchases and returns.
8. If each report has its own version, then once all have been accepted, a purchase and its return
   each stand as their highest version says, whatever order they came in, however often, and even if
   they came at the same moment.
9. I'm never offered a size that I sent back as too small because an older, numbered report arrived
   late.
10. An order system that never sends a version is never refused or ignored for that. Its last report
    to arrive wins.
11. I'm never offered a size that this product isn't made in, nor one that I returned as too small in
    any product of its cut.
12. A product is in one cut at most, and its chart always matches that cut's, even when merchandisers
    write at the same moment.
13. If the page says that I kept a size before, I did: I bought it for myself, its window has closed,
    and that purchase wasn't returned.
14. What I kept of a garment never changes its votes, nor a size that they give me.
15. Whatever I've sent back, the votes never give me a size with fewer than a tenth as many keepers as
    another supported size.
16. However my shop's catalog and history grew, pages and reports answer in about the time that they
    would in any shop with the same purchases.
17. A rush on one garment doesn't hold up the others' pages, whatever its id is.

## Other rules

- The order system gives each purchase's return window. A correction to a purchase replaces its dates
  and its gift flag, and leaves its return alone. Sending it with another shopper, product or size
  gets 409: cancel it, and use a new id.
- A purchase of a product or a size that isn't in the catalog gets 422, and a return of an unknown
  purchase gets 404. Nothing is stored, so the order system has to send it again later.
- An invalid version gets 400 like any other bad field, ahead of a 404, 409 or 422. One in quotes or
  with an exponent is invalid.
- When a version is repeated, moments are compared to the microsecond, in whatever time zone they're
  written.
- A return counts at once, even if it's reported after the window. Its reason can be corrected, but
  it can't be taken back.
- A size that the shopper returned for its fit stays ruled out, even if they later keep one, unless
  the return's reason is corrected. Which sizes are smaller or larger goes by today's chart.
- A gift that came back as too small withholds only its own size, and never steers the answer to
  another. So after a gift in L came back as too small, M can still be offered.
- One garment in common can be enough to make another shopper comparable.
- A shopper never votes on their own size, even if they've kept this garment before.
- If a voter's latest purchases were made at the same moment, the vote is for the largest size. If
  that size came back both ways, it's a vote for too small. If it was only too large, the vote is for
  the smallest of them that was too large.
- Voters' returns don't count against the size that a shopper falls back on, however many there are.
- If the size that a shopper last kept can't be offered, they get `too_few_votes`, and not `ruled_out`
  or `not_made`. Their own return as too large withholds it too.
- A shopper whom the service has never heard of gets `too_few_votes`, and not an error.
- The storefront is trusted with small counts. It gets the votes even when there are too few for a
  size, though it could work out a voter by asking about several shoppers, and `ruled_out` tells it
  of the shopper's own return.
- A winner that the shopper returned as a too small gift gives `ruled_out`, even if this product
  isn't made in it.
- Each copy of the server counts votes for four pages of one garment at once, or runs four reports,
  and twelve of those in all. (That's a quarter of `SQL_POOL`, and all but four.) The rest wait, and
  get 503 with the code `busy` after 25 s.
- A product runs small when at least five of its buyers, and a fifth of them all, found it too small,
  and they are at least twice as many as found it too large.
- The report counts each buyer of a product once, including those who can still return it, and
  leaves out gifts and canceled orders. One who returned it both as too small and as too large is
  in neither count. Its percentage is rounded down, and a page has up to 100 products.
- A chart can gain sizes or be reordered. Dropping a size that was bought gets 409, even if that was
  a gift or was canceled.
- The cuts' report has the same rules, with a cut in place of a product.
- To move a product to another cut, first send its old cut without it. A cut can be emptied, but not
  deleted. To swap two sizes that one of its products has, take that product out first.
- A refused cut names the first product in its list that has that fault.
- Ids and sizes are compared exactly, so "m" isn't "M". An id has up to 200 bytes. One that goes in
  a path has no slash or control character, and isn't `.` or `..`. A name or a brand has up to 200
  characters, and a chart up to 200 sizes of up to 40 characters. Nothing limits how many products
  and purchases the retailer's own systems store.
- All three token settings are required. A token that's in several has only the first role of
  merchandiser, order system and storefront. The storefront may ask about any shopper, so its token
  belongs on a server, and not in a browser.
