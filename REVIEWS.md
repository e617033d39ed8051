# Reviews

## 2027-01-08, at e8d0de9
One bug, in speed. I found no wrong value, no panic, and no way round a wrapper, a view or a disconnect beyond the one that README.md gives for a view of a function.

### What I tried
I read the library, and called it from programs that aren't committed:
- 15 million pushes, writes, removals and bursts of garbage, compared with plain lists. The lists were long and shared, and mixed small, wide and 64-bit numbers, texts, records and views, under many paces of collection and limits on memory. No item was lost or changed, and no mini app passed the limit.
- 4,000 new random runs against the model, with views, removals, limits on steps and a heap full of garbage together.
- The edges of 255 values, 300 levels of nesting and `max_call_depth`, one loop over lists of several lengths, and the gaps below.

### Bug: a branch that is never taken makes a loop over a long list take minutes
**Input.** With the default options, load this, invoke `fill`, and then invoke `total`. It reads prices out of order, and falls back on a table if one is below 1. None is, so `defaults` is never called.
```stet
(all, i, sum, price) = (name("all"), name("i"), name("sum"), name("price"))
Program([
  global("all"),
  define("fill", [], [
    assign("all", list([])),
    repeat_while(all.size().is_less_than(int(products)), [all.push(record([("price", int(5))]))]),
  ]),
  define("defaults", [], [give(list(List.filled_by(entries, n => int(n))))]),
  define("total", [], [
    variable("i", int(0)),
    variable("sum", int(0)),
    repeat_while(i.is_less_than(int(5_000_000)), [
      variable("price", all.item(i.times(int(7919)).remainder(int(products))).get("price")),
      when(price.is_less_than(int(1)), [assign("price", name("defaults").call([]).item(int(0)))]),
      assign("sum", sum.plus(price)),
      assign("i", i.plus(int(1))),
    ]),
    give(sum),
  ]),
])
```
**The right answer** is 25,000,000 in under a second, whatever `entries` is, since the call does the same work in every row below.

**What it did.** The sum was right, and an optimized build took:

| `products` | `entries` | Time |
|-:|-:|-:|
| 65,535 | 10,000 | 0.18 s |
| 65,536 | 10,000 | **157 s** |
| 500,000 | 10 | 0.57 s |
| 500,000 | 1,000 | 15 s |
| 500,000 | 10,000 | **115 s** |

### For the owner to decide
I saw each of these. They may be deliberate, but could hurt a user. In 2 to 4, `max_memory` is 1,000,000.

1. **A shop can make a wallet lose money by calling it from deep in a recursion.** The wallet has `a` = 100 and `b` = 0. Its `transfer()` takes 1 from `a`, calls its own empty `note()`, and adds 1 to `b`. With the default options, a shop recurses 9,998 times and then calls it. `note()` throws `too_deep`, which leaves 99 and 0. The wallet could catch that, but `finishing_steps` was added to spare this very wallet, and neither README.md nor NOTES.md warns that depth is shared. Should a visit have some depth of its own?
2. **Dropping the oldest item to make room can empty the whole list.** A mini app fills a list with 49,153 records of two fields. A later call adds 20 more, and on each `out_of_memory` it removes item 0 and tries again. Ten go in. Then all of the records are removed, the call fails with `out_of_range`, and `memory_used` is still 999,998. A call that adds five works. Rule 10 allows this, since nothing is collected after ten refusals, but it is the obvious way to shed load. Should removals earn another collection?
3. **Shedding from the front can be refused on every call** (the second question in NOTES.md). Push until refused, with 1,800,000,000 as the first two of each 1,000 items and 7 as the rest. Removing item 0 of those 165,000 throws `out_of_memory`, and so does the next call. It takes no hostile input: all four patterns that I tried with short runs of wide numbers were refused within nine removals. Lists that were all wide, or had them singly, were not. The ticket promises that a removal can shed load.
4. **A list's unused room counts toward rule 10's half.** Build 100 lists of 1,110 small numbers, one after another, which takes 446,415 bytes, and push one more number onto each. After `collect`, `memory_used` is 891,615, and a loop that only makes short-lived records is refused. Built with 1,111 from the start, the same data take 446,815, and the loop works. Is that room meant to count as "all that can be reached"?
5. **`holders` names the realm whose object has the wrapper in it, and not the one that can use it.** The wallet puts the shop's cart in a new list, hands the list to coupons, and keeps nothing. Only coupons can now read the cart, yet `holders(shop)` names only the wallet. The tests expect that, but rule 5 says "everyone else who can still reach" it, "and nobody besides". If the shop has the list in place of coupons, the wallet is named just before the disconnect and not just after, though NOTES.md says that the two agree.
6. **A failing `serve` skips every handler.** The wallet's `pay(f)` takes 1 from `a`, calls `f`, and refunds in its handler. If `f` is a host function whose `serve` passes on `no_such_global`, no refund runs, which leaves 99 and 0. So a host function that looks up a name of a mini app's choosing lets it cut another's update short.
7. **The limits hardly bound time.** With `max_steps` 1,000 and `max_memory` 16,000,000, an endless loop that removes item 0 from a list of a million wide numbers kept the host waiting for 16 s.
8. **A view of a function can still hand out full access,** as README.md says. A shop called a view of the catalog's `each(f)`, and its callback changed a price from 100 to 1.
