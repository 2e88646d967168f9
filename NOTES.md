# Notes

## Rules that must always hold
1. However many rounds run, and wherever my procedure ends, everything that it acquired is released or handed over, exactly once.
2. Releases run in the reverse of the order in which that run acquired them, early ones included, each with its own round's index.
3. An acquisition that failed is never released.
4. If any path uses a resource after it's handed over, or released by a step or at a round's end, I get a refusal and no code.
5. The generated code runs my operations in my order, and returns my value, in either style.
6. A resource has no flag unless two branches meet that disagree about it.
7. A name that the package adds is never one of mine.
8. If my return value is just a resource's name, that resource is never released on the way out, unless I said `.ignoring`.
9. A release never uses what a transfer has taken or a step has released, whether its text names it or its acquisition is `.using` it.
10. The generated code never changes an index that a held resource's release mentions, except to run the rounds that own that resource, or to release them. It never touches an index inside a resource that's gone, unless the index's own loop keeps that resource. Such an index has to outlive those releases.

## Other rules
- Conditions are only text, so every combination of their outcomes counts as a path, even if two are the same.
- A step uses each resource that its text names, so the check can't be lost by forgetting to list one.
- On an acquisition, `.using` and `.ignoring` both cover the release too. On any step, a name that's in both is used.
- A mention is the whole name, anywhere but as a member, straight after `.` or `->`, or inside a plain double-quoted string. Comments count. So does every string in a text if any of its double quotes is in doubt: one that comes after `'` or a backtick, starts a raw or triple-quoted string, or isn't closed on its line, or a string with `*/`, or with `{`, `$` or `\(`, which may interpolate. Spacing inside a name doesn't matter, but a string does, with its spaces and its kind of quote, as in `files["log"]`.
- A mention of a resource that isn't acquired yet, or whose acquisition failed, is allowed, as in `PTR_ERR(clock)`, unless that name was handed over earlier.
- A name can be acquired again after its handover. That step's code may name it once, to fill it, as `buf = …`, `&buf` or `&mut buf` does, and then its condition may use it. If the code doesn't name it, the condition may fill it in the same way. Passing `&buf` counts as filling it, whatever the call does. Any other mention is a use of the old value. If the step fails, the name is still new if it was filled by assignment, but not if it was passed by address. The same goes for a round's own names, from the second round on.
- A transfer hands over at the end of its code, so a later statement in that same text may still use the resource.
- If a transfer has code, its failure condition can't use what was handed over. With blank code, the condition is the transfer.
- A transfer's code runs on every path, even for resources in `if_held`, and they count as handed over on all of them.
- A `finish` that's `.ignoring` a name may release that resource and return it, even if it's `.using` it too.
- A resource that `finish` gives to the caller can still be used by the releases that run on the way out.
- Branches agree about a resource if its name, its release text and its place in the order are the same.
- In nested blocks, an exit inside a branch keeps its own copy of the releases. No flag is added for leaving.
- Every line of a text is indented, even inside a string literal.
- A procedure with no result type may run off its end, which releases what's held.
- The names that are added are `result`, `has_NAME` and `release_NAME`, with a number if the author's text, a resource's name or a template has that word.
- In C, a value with a comma is put in parentheses where it's saved in `result`.
- Handing over an older resource gives the later exits their own sequence, and not a flag.
- A loop's `.using` and `.ignoring` cover its condition each time that it's asked, and not its steps. Its `.ignoring` also covers its index, even where that's counted down, and a kept acquisition's doesn't.
- Inside its loop, a kept name means that round's resource alone. So `fails_if("fds[i] < 0", "fds[i]")` is built, and one kept resource's release may use an older one of the same round.
- Listing a kept name in a `finish` inside its loop counts as handing it over there.
- A path that finishes inside a round may acquire the kept resources in any order, with any release text, or not at all.
- If every path through a round finishes, the loop is written as an `if`, and holds nothing afterward, though its kept names can still be handed over.
- A refusal about how a round ends names the loop. One about a single handover or acquisition names that step.
- Two indexes are the same if they only differ in spacing.
- Exits share the release of a round's resource only if they're inside loops with the same indexes.
- Inside a loop, a flag is assigned on both sides of a branch, since it may be left over from the last round.
- A `release` that's `if_held` changes nothing on a path that doesn't hold the resource, so that path may still mention the name, in a step or in another release.
- A release that's out of order is refused ahead of any fault in what's held or used, even one at an earlier step.
- A `release` has no text, so `.ignoring` does nothing to it. What it's `.using` is used on every path, before it releases.
- For the refusal about one variable, an assignment is the kept name before `=` or `:=`, at the start of a line or after `;`, `(`, `{` or `=`, in the acquisition's code or condition. It counts even beside other mentions, as in `p = get(); init(p);`, on a path that finishes, or if the step is `.ignoring` the name. It's only given if nothing else is refused.
- Releasing what a loop keeps mentions each index that the loop's own index does. So while it's held under `refs[i]`, no loop can start on `i`.
- What an outer loop's earlier round released at its end counts as released before an inner loop. So if that loop keeps a name with no index, the outer round can't use the name after it.
- A release text that mentions an index that may have been counted down is refused at its acquisition, even if that resource is handed over later.
- The names that a step lists aren't text, so `release("m[i]")` doesn't mention `i`.
- The refusal about an index that was counted down is only given if nothing else is refused, apart from keeping one variable.
