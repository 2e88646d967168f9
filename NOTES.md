# Notes

## Open questions
- **In nested blocks, should an exit from inside a branch share its cleanup?** Without a jump, it can only do so through a flag that says "we're leaving". SPEC.md allows flags only where branches disagree, which is taken to mean about what they hold. So such an exit gets its own copy of the releases. Labeled exits always share.
- **What counts as using a resource?** SPEC.md gives each operation only a text. A step is taken to use each resource that its text names, so that the check can't be lost by forgetting to list one.
- **Should `.using` on an acquisition cover its release too?** It doesn't, since many releases outlive what their acquisition read. So a release that only reaches a resource through an alias isn't checked, unless its text names the resource, as in a comment. `.ignoring` does cover the release. Covering it would be safer, but would refuse some sound procedures until their `.using` was moved to a `call("")` just before.
- **Does passing `&buf` fill it?** When a name is acquired again after its handover, that's taken to fill it, as in `posix_memalign(&buf, …)`. So `retain(&buf)` there isn't refused, though it reads the old value. Refusing both would make every out parameter need `.ignoring`.
- **Should returning a resource that isn't in `gives` be refused?** `finish("page")` releases page and then returns it. It's accepted, since SPEC.md only refuses a use after handover, and returning a closed descriptor's number can be meant. The alternative is to refuse a value that's just a held resource's name, unless the step is `.ignoring` it.
- **Should a string literal that spans lines be left as it is?** Each line of a text is indented, which changes such a string, and by a different amount in each style. Telling it from code would take the target's grammar, or a way for the author to mark it.

## Rules that must always hold
1. Whichever way my procedure ends, everything that it acquired is released or handed over, exactly once.
2. Releases run in the reverse of the order in which that run acquired them.
3. An acquisition that failed is never released.
4. If any path uses a resource after handing it over, I get a refusal and no code.
5. The generated code runs my operations in my order, and returns my value, in either style.
6. A resource has no flag unless two branches meet that disagree about it.
7. A name that the package adds is never one of mine.

## Other rules
- Conditions are only text, so every combination of their outcomes counts as a path, even if two are the same.
- A mention is the whole name, anywhere but as a member, straight after `.` or `->`, or inside a plain double-quoted string. Comments count. So does every string in a text if any of its double quotes is in doubt: one that comes after `'` or a backtick, starts a raw or triple-quoted string, or isn't closed on its line, or a string with `*/`, or with `{`, `$` or `\(`, which may interpolate. Spacing inside a name doesn't matter, but a string does, with its spaces and its kind of quote, as in `files["log"]`.
- A mention of a resource that isn't acquired yet, or whose acquisition failed, is allowed, as in `PTR_ERR(clock)`, unless that name was handed over earlier.
- A name can be acquired again after its handover. That step's code may name it once, to fill it, as `buf = …`, `&buf` or `&mut buf` does, and then its condition may use it. If the code doesn't name it, the condition may fill it in the same way. Any other mention is a use of the old value, and so is one after that step has failed.
- A transfer hands over at the end of its code, so a later statement in that same text may still use the resource.
- If a transfer has code, its failure condition can't use what was handed over. With blank code, the condition is the transfer.
- A transfer's code runs on every path, even for resources in `if_held`, and they count as handed over on all of them.
- A resource that `finish` gives to the caller can still be used by the releases that run on the way out.
- Branches agree about a resource if its name, its release text and its place in the order are the same.
- A procedure with no result type may run off its end, which releases what's held.
- The names that are added are `result`, `has_NAME` and `release_NAME`, with a number if the author's text, a resource's name or a template has that word.
- In C, a value with a comma is put in parentheses where it's saved in `result`.
- Handing over an older resource gives the later exits their own sequence, and not a flag.
