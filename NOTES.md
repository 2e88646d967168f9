# Notes

## Open questions
- **In nested blocks, should an exit from inside a branch share its cleanup?** Without a jump, it can only do so through a flag that says "we're leaving". SPEC.md allows flags only where branches disagree, which is taken to mean about what they hold. So such an exit gets its own copy of the releases. Labeled exits always share.
- **What counts as using a resource?** SPEC.md gives each operation only a text. A step is taken to use each resource that its text names, so that the check can't be lost by forgetting to list one.

## Rules that must always hold
1. Whichever way my procedure ends, everything that it acquired is released or handed over, exactly once.
2. Releases run in the reverse of the order in which that run acquired them.
3. An acquisition that failed is never released.
4. If any path uses a resource after handing it over, I get a refusal and no code.
5. The generated code runs my operations in my order, and returns my value, in either style.
6. There's no flag unless two branches meet that disagree about what's held.
