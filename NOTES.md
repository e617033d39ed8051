# Notes

There is no open question about the spec.

## Rules that must always hold
1. **Wrapping.** Nobody gets hold of another realm's object except through a wrapper or a view, whether it comes as an argument, a result, a thrown error, a field or an item.
2. **Identity and access.** An object is the same object wherever it goes, and a view of it only ever reads.
   - The same object always arrives as the same wrapper, different objects never do, and a wrapper that goes home is the original. Two of the host's handles have the same `id()` exactly when they are equal.
   - A view equals every other reference to its object, keeps it alive, and is cut when the owner is disconnected, whoever made the view.
   - No write through a view succeeds, and every object that is read, returned or thrown through one arrives as a view. It stays a view wherever it goes, and only its owner's `writable` gives the original.
   - `read_only`, `is_read_only` and `writable` copy nothing, and take no step and no memory. Reading through a view costs about as much as through a wrapper.
3. **Cutting off.** Once a realm is disconnected, every use of its objects fails with an error that can be caught, and none of its code runs again, even if it was in the middle of a call.
4. **Disconnecting** takes the same time however much was shared, and leaves the other realms' objects working.
5. **The list of holders** names everyone who has a wrapper or a view for one of the realm's objects, and nobody besides. It may be in their global, handle or call in progress, or in an object of theirs that anyone can still reach. The list never names the owner, nor a realm that can only get at the object through someone else's.
6. **Collecting.** An object that someone can still use is never freed or mistaken for another, and garbage is freed before it piles up.
7. **A mini app's mistake** is an error in that call, and doesn't crash the host, short of using up the machine's memory when `max_memory` allows that.
8. **Steps.** Running out of steps never stops a visit that takes at most `finishing_steps` of its own. Yet the host always gets control back within `max_steps`, plus `finishing_steps` for each visit then in progress.
9. **Depth.** However deep its caller is, a visit that has started is never refused a local call within its own depth. That is 100 calls, counting its first, or `max_call_depth` if that is less. No other call goes past `max_call_depth`, not even a call of a host function.
10. **Memory.** No mini app takes `memory_used` above `max_memory`, or further above it, and a refused operation leaves every object as it was.
    - What a host function returns or throws counts against its caller. A text, a number, or an object that the host made during that call is refused like an operation of the caller's, though the function has run.
    - Memory is never refused to the host, or to an operation or a result that needs none. A removal only needs some if wide values that move down need more pages than they free, and those pages are always counted exactly.
    - Nothing is refused while the programs and all that can be reached, with what is being made, take under half of the limit.
    - After ten refusals in one of the host's calls from outside, garbage counts toward that half for the rest of the call, and further refusals are quick, though a removal's is less so. But once an item has been removed from any list, the next operation that doesn't fit gets a full collection. A failed removal earns none.
11. **Removing an item** leaves the same list, with all of its other items in the order that they had, and doesn't change the item.
    - A removal that fails changes nothing. A view refuses one with `read_only`, though a bad index fails first, as reading would.
    - It takes no step. Removing the last item takes constant time and no memory, and removing another takes time in proportion to the items after it.
12. **What isn't used costs nothing.** A limit that a call doesn't meet makes no difference to its answer. No program is noticeably slower for a limit that isn't set, for views or removals that it doesn't use, or for code that never runs, however much there is.
13. **Lists that keep growing stay fast.** Keeping the last 30 to 90 days of prices for 500,000 products takes at most three times as long with the default options as with collection put off.

## Other rules that a user would notice
- Holding, comparing or passing on a cut wrapper isn't a use of it, so a list with one dead item stays usable. Nor is taking it out of a list. Reading, writing, measuring and calling are uses, and fail.
- `holders` lists those who hold a realm's objects when the host asks. Asked straight after the disconnect, that is exactly those who held them then.
- A boundary is between an object's owner and its holder. If it travels from A through B to C, then C gets the same wrapper as by any other route, and that keeps working if B is disconnected.
- An importer has to grant `may use Random`, since each runtime draws a random id to tell runtimes apart.
- The host holds an object, and not a handle. So a released handle works again, with the access that it had, once the host is handed that object in either way.
- The host's `read_only`, `is_read_only` and `writable` fail with `released` for a released handle, and never change how long an object is held.
- Setting a list's item through a view throws `read_only` even if the index isn't a number.
- Records are for named fields, and aren't tables. A lookup searches the fields unless the instruction remembers where such a record has that one, and the host's lookups always search.
- The host is a realm that can't be disconnected. It appears among the holders while it holds a handle.
- Texts, numbers and faults cross as they are, and stay usable after their sender is disconnected.
- When a realm is disconnected in the middle of a call, the calls that it made into other realms run to their end. Its own handlers don't run, and its caller gets `disconnected` in place of any result or error.
- A call in progress holds whatever its parameters, locals and captures refer to. An object that only a disconnected realm could reach holds nothing.
- A mini app can throw a fault itself, so `is_connected` is the way to be sure of a realm's state.
- After the steps run out, a call that couldn't have started anyway still gives its usual error, such as `disconnected`, `wrong_argument_count` or `too_deep` for a mini app. The host still gets the error for a name or a handle that can't be looked up, or for over 255 arguments.
- A `serve` that fails with `out_of_steps` before they have run out ends the whole call, like its other failures. Those reach the host as they are, even after the steps have run out.
- `max_memory` is shared, so a hog can have another mini app refused, even halfway through an update. A refusal takes no step.
- An operation that doesn't fit is tried again after a full collection. It is refused early if that leaves under an eighth of `max_memory` free.
- The ten refusals are counted over all mini apps, and over the calls that `serve` makes. A mini app's own throw of `out_of_memory` isn't one. After them, a refusal sets off no collection unless a removal has earned one, but the usual ones go on, and a long list may be refused room to grow as if it held the heap's wide numbers.
- The host's removals earn a collection too, and several removals in a row earn just one.
- A host function's new object fits if `memory_used` is within the limit with it, even if the host keeps it too. One that is refused counts in `memory_used` until it is collected. An object that a mini app made during the call always arrives.
- A list that shrinks keeps spare room for at most half as many items again, or 64 in all, and the rest is garbage. A push after a removal may need memory to move the list, like any other push.
- A short list or a record that grows after it has survived a collection keeps spare room, which `memory_used` counts, until the host calls `collect` or something doesn't fit.
- An operation that would fail anyway gives its usual fault, and not `out_of_memory`.
- Moving wide numbers can take more memory than a collection frees. One that would pass `max_memory` that way frees no object, even if the host asked for it.
- A missing field reads as nil. An index outside a list, an overflow, a condition that isn't a Bool and a wrong number of arguments are faults.
- A closure keeps copies of the parameters and `let`s that it uses. A program whose closure uses an outer `variable` is refused.
- A function can hold 255 values at once, counting parameters, locals and unfinished expressions, and code can nest 300 deep. Larger programs are refused when they are built.
- A runtime never forgets a field's name, a realm's name, or the list of fields of a record literal that it has loaded.
- A `Realm` or a `Handle` never equals one of another runtime, and giving it to another runtime is a mistake of the host's that panics.
