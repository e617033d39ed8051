# Notes

There is no open question about the spec.

## Rules that must always hold
1. **Wrapping.** Nobody gets hold of another realm's object except through a wrapper or a view, whether it comes as an argument, a result, a thrown error, a field or an item.
2. **Identity and access.** An object is the same object wherever it goes, and a view of it only ever reads.
   - The same object always arrives as the same wrapper, different objects never do, and a wrapper that goes home is the original. Two of the host's handles have the same `id()` exactly when they are equal.
   - A view equals every other reference to its object, keeps it alive, and is cut when the owner is disconnected, whoever made the view.
   - No write through a view succeeds, and every object that is read, returned or thrown through one arrives as a view. It stays a view wherever it goes, and only its owner's `writable` gives the original.
   - `read_only`, `is_read_only` and `writable` copy nothing, and take no step and no memory. Reading through a view costs about as much as through a wrapper.
3. **Cutting off.** Once a realm is disconnected, every use of its objects fails with an error that can be caught, and none of its code runs again, even if it was in the middle of a call.
4. **Disconnecting** takes the same time however much was shared, and leaves the other realms' objects working.
5. **The list of holders** names everyone who has a wrapper or a view for one of the realm's objects, and nobody besides. The wrapper may be in a global, a handle, a call in progress, or an object of theirs that anyone can still reach. The list never names the owner, nor a realm that can only get at the object through someone else's.
6. **Collecting.** An object that someone can still use is never freed or mistaken for another, and garbage is freed before it piles up.
7. **A mini app's mistake** is an error in that call, and doesn't crash the host, short of using up the machine's memory when `max_memory` allows that.
8. **Steps.** Running out of steps never stops a visit that takes at most `finishing_steps` of its own. Yet the host always gets control back within `max_steps`, plus `finishing_steps` for each visit then in progress.
9. **Depth.** However deep its caller is, a visit that has started is never refused a local call within its own depth. That is 100 calls, counting its first, or `max_call_depth` if that is less. No other call goes past `max_call_depth`, not even a call of a host function.
10. **Memory.** No mini app takes `memory_used` above `max_memory`, or further above it, and a refused operation leaves every object as it was.
    - What a host function returns or throws counts against its caller. A text, a number, or an object that the host made during that call is refused like an operation of the caller's, though the function has run.
    - Memory is never refused to the host, or to an operation or a result that needs none. A removal only needs some if wide values that move down need more pages than they free, and those pages are always counted exactly.
    - Nothing is refused while the programs and all that can be reached, with what is being made, take under half of the limit.
    - After ten refusals in one of the host's calls from outside, garbage counts toward that half for the rest of the call, and further refusals are quick, though a removal's is less so. But once an item has been removed from any list, the next operation that doesn't fit gets a full collection. A failed removal earns none.
11. **Removing an item** leaves the same list, with all of its other items in the order that they had, and doesn't change the item.
    - A removal that fails changes nothing. A view refuses one with `read_only`, though a bad index fails first, as reading would.
    - It takes no step. Removing the last item takes constant time and no memory, and removing another takes time in proportion to the items after it.
12. **What isn't used costs nothing.** A limit that a call doesn't meet makes no difference to its answer. No program is noticeably slower for a limit that isn't set, for views or removals that it doesn't use, or for code that never runs, however much there is.
13. **Lists that keep growing stay fast.** Keeping the last 30 to 90 days of prices for 500,000 products takes at most three times as long with the default options as with collection put off.

## Other rules that a user would notice
### Wrappers and disconnecting
- Holding, comparing or passing on a cut wrapper isn't a use of it, so a list with one dead item stays usable. Nor is taking it out of a list.
- A boundary is between an object's owner and its holder. If an object travels from A through B to C, then C's wrapper keeps working when B is disconnected.
- Texts, numbers and faults cross as they are, and stay usable after their sender is disconnected.
- When a realm is disconnected in the middle of a call, the calls that it made into other realms run to their end. Its own handlers don't run, and its caller gets `disconnected` in place of any result or error.
- A mini app can throw any fault itself.
- `holders` lists those who hold a realm's objects when the host asks. An object that only a disconnected realm could reach holds nothing, so the list may be shorter just after a disconnect than just before it.
- A call in progress holds whatever its parameters, locals and captures refer to. The host is among the holders while it holds a handle, and an object that is held both by a wrapper and by a view counts once.

### Views
- `read_only` works on anyone's record, list or function, and gives back a view or a plain value as it is. Ordinary references to the object keep their access.
- `writable` gives back whatever isn't a view as it is. Anyone but a view's owner, even the host, gets `read_only`, or `disconnected` if the view is cut.
- A write through a view throws `read_only` even for the owner. `disconnected` and a `wrong_type` for the wrong kind of object come before that. `out_of_memory` comes after it, and so does setting an item at an index that is out of range or isn't a number.

### Handles
- A released handle fails with `released`. It works again, with the access that it had, once the host is handed that object or a view of it.
- Releasing or keeping an object's handle does the same to its view's, and the other way round. The host's `read_only`, `is_read_only` and `writable` never change how long an object is held.
- A `Realm` or a `Handle` never equals one of another runtime. A `Handle` or a `HostValue` can't itself be a key of a Map or a Set.

### Steps and depth
- A visit that needs more than its finishing steps stops, and none of its handlers run. Its caller gets the fault `out_of_steps`, which can be caught.
- After the steps run out, a mini app's call into another realm, even the host's, takes its step and throws that fault without starting. One that couldn't have started anyway gives its usual error, such as `disconnected`, `wrong_argument_count` or `too_deep`.
- Each of the host's calls in progress then fails with `out_of_steps`, whatever its visit gave, and so does any that `serve` begins. But the host still gets the error for a name or a handle that can't be looked up, or for over 255 arguments.
- If `serve` passes `out_of_steps` on, its caller gets the fault. If it fails that way before the steps have run out, that ends the whole call. A failure that ends the whole call reaches the host as it is, even after they have run out.
- Host functions that call back into mini apps can nest `max_host_depth` deep, and one more throws `too_deep`.

### Memory
- Growing someone else's object through a wrapper is refused like any other operation. One that would fail anyway gives its usual fault, and not `out_of_memory`.
- An operation that doesn't fit is tried again after a full collection. It is refused early if that leaves under an eighth of `max_memory` free.
- The ten refusals are counted over all mini apps, and over the calls that `serve` makes. A mini app's own throw of `out_of_memory` isn't one. After them, the usual collections go on, and a long list may be refused room to grow as if it held the heap's wide numbers.
- The host's removals earn a collection too, and several removals in a row earn just one.
- A host function's new object fits if `memory_used` is within the limit with it, even if the host keeps it too. One that is refused counts in `memory_used` until it is collected. An older object always arrives, and so does one that a mini app made during the call.
- A number past 2^62 takes 12 bytes, and storing one past 2^30 in an object can take a 2 KB page.
- Moving wide numbers can take more memory than a collection frees. One that would pass `max_memory` that way frees no object, even if the host asked for it.
- A list that shrinks keeps spare room for at most half as many items again, or 64 in all, and the rest is garbage. A push after a removal may need memory to move the list, like any other push.
- A short list or a record that grows after it has survived a collection keeps spare room until the host calls `collect` or something doesn't fit. It then has to move at its next push.
- The stack takes under 3 KB for each level up to `max_call_depth`, and at most 99 more. A runtime never forgets a field's name (about 65 bytes), a realm that it has loaded (about 170 bytes), or a record literal's list of fields. Only the host's own calls add to those. `memory_used` counts none of this, nor the host's copies of the texts that it is handed.

### The language
- A missing field reads as nil. An index outside a list, an overflow, a condition that isn't a Bool and a wrong number of arguments are faults. A removal fails as reading that item would.
- A closure keeps copies of the parameters and `let`s that it uses. A program whose closure uses an outer `variable` is refused.
- A function can hold 255 values at once, counting parameters, locals and unfinished expressions, and code can nest 300 deep. Larger programs are refused when they are built.
