# Reviews

## 2027-01-08, at e8d0de9
One bug, in speed. I found no wrong value, no panic, and no way round a wrapper, a view or a disconnect beyond the one that README.md gives for a view of a function.

### What I tried
I read the library, and called it from programs that aren't committed:
- 15 million pushes, writes, removals and bursts of garbage, compared with plain lists. The lists were long and shared, and mixed small, wide and 64-bit numbers, texts, records and views, under many paces of collection and limits on memory. No item was lost or changed, and no mini app passed the limit.
- 4,000 new random runs against the model, with views, removals, limits on steps and a heap full of garbage together.
- The edges of 255 values, 300 levels of nesting and `max_call_depth`, one loop over lists of several lengths, and the gaps below.

### Bug: a branch that is never taken makes a loop over a long list take minutes
**Input.** With the default options, load this, invoke `fill`, and then invoke `total`. It reads prices out of order, and falls back on a table if one is below 1. None is, so `defaults` is never called.
```stet
(all, i, sum, price) = (name("all"), name("i"), name("sum"), name("price"))
Program([
  global("all"),
  define("fill", [], [
    assign("all", list([])),
    repeat_while(all.size().is_less_than(int(products)), [all.push(record([("price", int(5))]))]),
  ]),
  define("defaults", [], [give(list(List.filled_by(entries, n => int(n))))]),
  define("total", [], [
    variable("i", int(0)),
    variable("sum", int(0)),
    repeat_while(i.is_less_than(int(5_000_000)), [
      variable("price", all.item(i.times(int(7919)).remainder(int(products))).get("price")),
      when(price.is_less_than(int(1)), [assign("price", name("defaults").call([]).item(int(0)))]),
      assign("sum", sum.plus(price)),
      assign("i", i.plus(int(1))),
    ]),
    give(sum),
  ]),
])
```
**The right answer** is 25,000,000 in under a second, whatever `entries` is, since the call does the same work in every row below.

**What it did.** The sum was right, and an optimized build took:

| `products` | `entries` | Time |
|-:|-:|-:|
| 65,535 | 10,000 | 0.18 s |
| 65,536 | 10,000 | **157 s** |
| 500,000 | 10 | 0.57 s |
| 500,000 | 1,000 | 15 s |
| 500,000 | 10,000 | **115 s** |

### For the owner to decide
I saw each of these. They may be deliberate, but could hurt a user. In 2 to 4, `max_memory` is 1,000,000.

1. **A shop can make a wallet lose money by calling it from deep in a recursion.** The wallet has `a` = 100 and `b` = 0. Its `transfer()` takes 1 from `a`, calls its own empty `note()`, and adds 1 to `b`. With the default options, a shop recurses 9,998 times and then calls it. `note()` throws `too_deep`, which leaves 99 and 0. The wallet could catch that, but `finishing_steps` was added to spare this very wallet, and neither README.md nor NOTES.md warns that depth is shared. Should a visit have some depth of its own?
2. **Dropping the oldest item to make room can empty the whole list.** A mini app fills a list with 49,153 records of two fields. A later call adds 20 more, and on each `out_of_memory` it removes item 0 and tries again. Ten go in. Then all of the records are removed, the call fails with `out_of_range`, and `memory_used` is still 999,998. A call that adds five works. Rule 10 allows this, since nothing is collected after ten refusals, but it is the obvious way to shed load. Should removals earn another collection?
3. **Shedding from the front can be refused on every call** (the second question in NOTES.md). Push until refused, with 1,800,000,000 as the first two of each 1,000 items and 7 as the rest. Removing item 0 of those 165,000 throws `out_of_memory`, and so does the next call. It takes no hostile input: all four patterns that I tried with short runs of wide numbers were refused within nine removals. Lists that were all wide, or had them singly, were not. The ticket promises that a removal can shed load.
4. **A list's unused room counts toward rule 10's half.** Build 100 lists of 1,110 small numbers, one after another, which takes 446,415 bytes, and push one more number onto each. After `collect`, `memory_used` is 891,615, and a loop that only makes short-lived records is refused. Built with 1,111 from the start, the same data take 446,815, and the loop works. Is that room meant to count as "all that can be reached"?
5. **`holders` names the realm whose object has the wrapper in it, and not the one that can use it.** The wallet puts the shop's cart in a new list, hands the list to coupons, and keeps nothing. Only coupons can now read the cart, yet `holders(shop)` names only the wallet. The tests expect that, but rule 5 says "everyone else who can still reach" it, "and nobody besides". If the shop has the list in place of coupons, the wallet is named just before the disconnect and not just after, though NOTES.md says that the two agree.
6. **A failing `serve` skips every handler.** The wallet's `pay(f)` takes 1 from `a`, calls `f`, and refunds in its handler. If `f` is a host function whose `serve` passes on `no_such_global`, no refund runs, which leaves 99 and 0. So a host function that looks up a name of a mini app's choosing lets it cut another's update short.
7. **The limits hardly bound time.** With `max_steps` 1,000 and `max_memory` 16,000,000, an endless loop that removes item 0 from a list of a million wide numbers kept the host waiting for 16 s.
8. **A view of a function can still hand out full access,** as README.md says. A shop called a view of the catalog's `each(f)`, and its callback changed a price from 100 to 1.

## 2027-01-08, a second review, at d2f9760
One more bug, also in speed. I found no wrong value, and no way round a wrapper, a view or a disconnect. I didn't try the first review's findings again, and the code hasn't changed since.

### What I tried
I read the library, and looked mostly at the host's side, the compiler and long runs, with programs that aren't committed:
- 13 million operations on handles, against a table of what the host should hold: `keep`, `release`, views, thrown objects and `holders`, in host functions nested four deep that return, throw or fail. The options went up to their largest values.
- 4,000 runs against the model with other kinds of program: loops that change their own counter or limit, calls of up to ten arguments between realms, and locals that hide definitions. Their `serve` disconnected a realm, collected and loaded another in the middle of a call.
- A list of 140 million items, programs with 500,000 definitions, fields or handlers, code nested 500,000 deep (refused cleanly), 300,000 reloads, many short lists, and the gaps below.

### Bug: pushing onto many short lists in turn takes minutes
**Input.** A catalog of 500,000 products keeps each one's prices for the last `days` days. With the default options, load this, invoke `open`, and then invoke `close_day` with each of 1 to 365.
```stet
(all, i, day, prices) = (name("all"), name("i"), name("day"), name("prices"))
Program([
  global("all"),
  define("open", [], [
    assign("all", list([])),
    repeat_while(all.size().is_less_than(int(500_000)), [all.push(list([]))]),
  ]),
  define("close_day", ["day"], [
    variable("i", int(0)),
    repeat_while(i.is_less_than(all.size()), [
      let("prices", all.item(i)),
      prices.push(day),
      when(prices.size().is_greater_than(int(days)), [evaluate(prices.remove_item(int(0)))]),
      assign("i", i.plus(int(1))),
    ]),
  ]),
])
```
**The right answer** takes about 15 s. There are 182.5 million passes, each with a push and at most one removal, which README.md puts at about 60 ns. Keeping fewer days shouldn't take longer than keeping more.

**What it did.** The lists that I sampled were right, and an optimized build took:

| `days` | Options | First 60 calls | All 365 | `memory_used` at the end |
|-:|-|-:|-:|-:|
| 30 | default | 32 s | **204 s** | 136 MB |
| 60 | default | 37 s | **261 s** | 205 MB |
| 64 | default | 35 s | 60 s | 307 MB |
| 90 | default | 40 s | 65 s | 307 MB |
| 60 | `collect_after_bytes: 1 << 40` | 1.5 s | 15 s | 230 MB |

It needs no removal, since the first 60 calls only push when `days` is 60 or more.

### For the owner to decide
I saw each of these. They may be deliberate, but could hurt a user. The numbers go on from the first review's.

9. **A mini app can take a thousand times `max_memory` through a host function that gives back a text.** The limit is 1,000,000, `max_steps` is 50,000, and the host's `translate(key)` gives back its argument, as it might for a key that it doesn't know. A mini app doubles "x" 17 times, makes a list of 8,000 nils, and sets each item to `translate` of that text. The call succeeds, and after `collect`, `memory_used` is 1,048,705,001. Rule 10 never refuses the host, but rule 9 says that no mini app takes memory past the limit. Should a host function's result count against its caller?
10. **A shop can have a host function called in the wallet's name.** The host gives only the shop `quit()`, whose `serve` disconnects `call.caller`. The shop passes `quit` as the callback of the wallet's `pay(done)`. The wallet is disconnected, and the shop isn't. Any host function that charges or trusts `caller` is open to this, and a mini app can't ask whose a callback is. No page warns of it.
11. **A shop can make the host lose its own data.** The host holds a record of settings, and passes a view of it to the shop's `order`. The shop gives that view as its receipt, and the host releases the receipt, as it does each one. `collect` then frees the settings, and reading them fails with `released`. That follows from "the host holds an object, and not a handle", but to release a result safely, the host has to compare it with all that it holds. Should an object that is kept outlast such a release?
12. **A host that doesn't release errors fills memory for good.** With `max_memory` 1,000,000, a shop throws a record of two fields from each order, and the host catches the error and drops it. Order 62,437 fails with `out_of_memory`, and so does another mini app's list of two items, even after `collect`. README.md says that the host holds these, but its own example only prints the error, and nothing lists or releases the objects whose handles were dropped.
13. **The ticket's way to drop dead listeners drops live ones too.** Shop A's callback reads a record of shop B's, and B is disconnected. The catalog removes any callback that throws `disconnected`, as in case 5, so it removes A's while A is still connected. NOTES.md says to use `is_connected` to be sure, but only the host has that. Should mini apps?
14. **While memory is full, every refused call costs a full collection.** With 500,000 records just over a `max_memory` of 20,000,000, a thousand small orders took 37 s to be refused. With 22,000,000 they succeed in under a millisecond. Refusals only become quick within one call.
15. **`holders` slows with each realm that was ever loaded,** though README.md says that at worst it visits every live object. After 300,000 reloads of a shop, with `memory_used` at 242, one call took 13 ms. Asking after each disconnect took 0.1 s in all for 10,000 reloads, and 87 s for 300,000.
16. **With two runtimes, a mini app's throw can crash the host.** One runtime's `serve` invokes a mini app in another, and lets its failure pass up. If that mini app throws a record, the host panics with "the handle is another runtime's". NOTES.md calls that the host's mistake, but its code names no handle of the other runtime.
