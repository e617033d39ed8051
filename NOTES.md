# Notes

## Open questions about the spec
- **Is it a "use" to hold, compare or pass on a wrapper whose realm is disconnected?** We say no. Reading, writing, measuring and calling fail. A cut wrapper can still be stored, compared and handed over, so that a list with one dead item in it stays usable.
- **"Who still held its objects": at which moment?** A constant-time disconnect can't take a census, so the list is of those who hold them when the host asks. Asked straight after the disconnect, it is exactly those who held them then.
- **What is "the same boundary" when an object travels from A through B to C?** We take it to be between the owner and the holder. C gets the same wrapper by any route, and it keeps working if B is disconnected.

## Rules that must always hold
1. Nobody gets hold of another realm's object except through a wrapper, whether it comes as an argument, a result, a thrown error, a field or an item.
2. The same object always arrives as the same wrapper, different objects never do, and a wrapper that goes home is the original.
3. Once a realm is disconnected, every use of its objects fails with an error that can be caught, and none of its code runs again, even if it was in the middle of a call.
4. Disconnecting takes the same time however much was shared, and leaves the other realms' objects working.
5. The list of holders names everyone who can still reach one of the realm's objects, and nobody else.
6. An object that someone can still use is never freed or mistaken for another.
7. A mini app's mistake is an error in that call, and doesn't crash the host.
