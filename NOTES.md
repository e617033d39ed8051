# Notes

## Open questions about the spec
- **Is it a "use" to hold, compare or pass on a wrapper whose realm is disconnected?** We say no. Reading, writing, measuring and calling fail. A cut wrapper can still be stored, compared and handed over, so that a list with one dead item in it stays usable.
- **"Who still held its objects": at which moment?** A constant-time disconnect can't take a census, so the list is of those who hold them when the host asks. Asked straight after the disconnect, it is exactly those who held them then.
- **What is "the same boundary" when an object travels from A through B to C?** We take it to be between the owner and the holder. C gets the same wrapper by any route, and it keeps working if B is disconnected.
- **Must a mini app's memory be limited?** The spec gives no limit, so there is none, and one that allocates without end can exhaust the host's. `max_steps` is no protection: doubling a text 30 times takes 31 steps and makes a gigabyte. The alternative is a limit in `Options` that ends the call.
- **May one mini app's steps run out inside another's function?** They can, since a call's steps are shared by all that it leads to. So a mini app can spend nearly all of them and then call another, which stops halfway through an update, with none of its handlers run. The alternative is to give each realm its own steps, which makes the total harder to bound.
- **Will records be used as tables, with ids for field names?** We take it that they won't. Setting 100,000 different fields of one record takes seconds, and each name costs about 65 bytes for good, which `memory_used` leaves out. So does each realm that was ever loaded, at about 170. The alternative is a kind of object for maps.
- **May the package use a port?** The spec doesn't say. Rule 6 needs runtimes to be told apart, which takes a random id, so an importer has to grant `may use Random`. Without it, the host would have to give each runtime a different id itself.

## Rules that must always hold
1. Nobody gets hold of another realm's object except through a wrapper, whether it comes as an argument, a result, a thrown error, a field or an item.
2. The same object always arrives as the same wrapper, different objects never do, and a wrapper that goes home is the original.
3. Once a realm is disconnected, every use of its objects fails with an error that can be caught, and none of its code runs again, even if it was in the middle of a call.
4. Disconnecting takes the same time however much was shared, and leaves the other realms' objects working.
5. The list of holders names everyone who can still reach one of the realm's objects, and nobody else.
6. An object that someone can still use is never freed or mistaken for another.
7. A mini app's mistake is an error in that call, and doesn't crash the host, short of using up the machine's memory.

## Other rules that a user would notice
- The host is a realm that can't be disconnected. It appears among the holders while it holds a handle.
- Texts, numbers and faults cross as they are, and stay usable after their sender is disconnected.
- When a realm is disconnected in the middle of a call, the calls that it made into other realms run to their end. Its own handlers don't run, and its caller gets `disconnected` in place of any result or error.
- A call in progress holds whatever its parameters, locals and captures refer to. An object that only a disconnected realm could reach holds nothing.
- A mini app can throw a fault itself, so `is_connected` is the way to be sure of a realm's state.
- A missing field reads as nil. An index outside a list, an overflow, a condition that isn't a Bool and a wrong number of arguments are faults.
- A closure keeps copies of the parameters and `let`s that it uses. A program whose closure uses an outer `variable` is refused.
- A function can hold 255 values at once, counting parameters, locals and unfinished expressions, and code can nest 300 deep. Larger programs are refused when they are built.
- Records are for named fields, and aren't hash tables. A lookup searches the fields unless the instruction remembers where such a record has that one, and the host's lookups always search.
- A runtime never forgets a field's name, a realm's name, or the list of fields of a record literal that it has loaded.
- A `Realm` or a `Handle` never equals one of another runtime, and giving it to another runtime is a mistake of the host's that panics.
