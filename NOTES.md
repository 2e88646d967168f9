# Notes

## Rules that must always hold
1. However many rounds run, and wherever my procedure ends, everything that it acquired is released or handed over, exactly once.
2. Releases run in the reverse of the order in which that run acquired them, early ones included, each with its own round's index.
3. An acquisition that failed is never released.
4. If any path uses a resource after it's handed over, or released by a step or at a round's end, I get a refusal and no code.
5. The generated code runs my operations in my order, and returns my value, in either style.
6. A resource has no flag unless two branches meet that disagree about it.
7. A name that the package adds is never one of mine.
8. If my return value is just a resource's name, that resource is never released on the way out, unless I said `.ignoring`.
9. A release never uses what a transfer has taken or a step has released, whether its text names it or its acquisition is `.using` it.
10. The generated code never changes an index that a held resource's release mentions, except to run the rounds that own that resource, or to release them. It never touches an index inside a resource that's gone, unless the index's own loop keeps that resource. Such an index has to outlive those releases.

## Other rules
### Paths and refusals
- Conditions are only text, so every combination of their outcomes counts as a path, even if two are the same.
- A procedure with no result type may run off its end, which releases what's held.
- A procedure with several faults is refused for the first kind in this list, even if another is at an earlier step: a malformed step or a name that its loop can't keep; an early release that's out of order; a fault in what's held or used; an index that's still needed, or a round whose kept resources are out of order; an index that was counted down; keeping one variable.
- A refusal about how a round ends names the loop. One about a single handover or acquisition names that step.

### Mentions
- A mention is the whole name, anywhere but as a member, straight after `.` or `->`, or inside a plain double-quoted string. Comments count. So does every string in a text if any of its double quotes is in doubt: one that comes after `'` or a backtick, starts a raw or triple-quoted string, or isn't closed on its line, or a string with `*/`, or with `{`, `$` or `\(`, which may interpolate.
- Two names, or two indexes, are the same if they only differ in spacing outside a string.
- A name can be mentioned on a path that hasn't acquired it yet, even after a `release` that's `if_held`. A step that fails only makes a name usable again if it assigns to it.
- The names that a step lists aren't text, so `release("m[i]")` doesn't mention `i`, and `.ignoring` does nothing to a `release`. What one is `.using` is used on every path, before it releases.
- A name that a step is both `.using` and `.ignoring` is used, though a `finish` may still release it and return it.
- To fill a name that's acquired again, the step's code has to name it just once, as `buf = …`, `&buf` or `&mut buf` does, and its condition may then use it. If the code doesn't name it, the condition may fill it in the same way.

### Handovers
- A transfer hands over at the end of its code, so a later statement in that text may use the resource, and its failure condition may not. With blank code, the condition is the transfer.
- A transfer's code runs on every path, even for resources in `if_held`, and they count as handed over on all of them.
- A resource that `finish` gives to the caller can still be used by the releases that run on the way out. Inside a loop, listing a kept name there counts as handing it over.

### Loops
- A loop's `.using` and `.ignoring` cover its condition each time that it's asked, and not its steps. A kept acquisition's `.ignoring` doesn't cover the loop's index.
- One kept resource's release may use an older one of the same round.
- A path that finishes inside a round may acquire the kept resources in any order, with any release text, or not at all. If every path does finish, the loop is written as an `if`, and holds nothing afterward, though its kept names can still be handed over.
- For the refusal about one variable, an assignment is the kept name before `=` or `:=`, at the start of a line or after `;`, `(`, `{` or `=`, in the acquisition's code or condition. It counts even beside other mentions, on a path that finishes, or if the step is `.ignoring` the name. The index is looked for in the name as `keeps` spells it.
- Releasing what a loop keeps mentions each index that the loop's own index does. So while it's held under `refs[i]`, no loop can start on `i`.
- What an outer loop's earlier round released at its end counts as released before an inner loop. So if that loop keeps a name with no index, the outer round can't use the name after it.

### The emitted code
- Branches agree about a resource if its name, its release text and its place in the order are the same. Inside a loop, a flag is assigned on both sides of a branch, since it may be left over from the last round.
- No flag is added just so that exits can share. Handing over an older resource gives the later exits their own sequence, and exits only share the release of a round's resource if they're inside loops with the same indexes.
- A branch's arm is still written if its only step is a `release` that has nothing to release.
- The names that are added are `result`, `has_NAME` and `release_NAME`, with a number if the author's text, a resource's name or a template has that word.
- In C, a value with a comma is put in parentheses where it's saved in `result`.
