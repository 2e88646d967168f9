# Reviews

## 2027-01-09, of 1f24344
### What I tried
- I called the package from a program of my own. About 440,000 random procedures had early releases, transfers, branches and nested loops, and none panicked. The 190,000 that were built ran in Python with real variables, on 8 random paths each, against a model of my own. 200 of them also ran through gcc and rustc, in both styles. All agreed, including those that put an index back.
- I wrote odd text, names and indexes by hand, and ran the C under AddressSanitizer. That found the bugs below.
- I timed large procedures with early releases, such as 20,000 names, 1,000 loops, 1,000 relockings and loops 200 deep. None took 3 seconds.

### Bugs
Each procedure ends with `finish("0")`, and n is 3. Bugs 1 to 3 show in both styles.

**1. A loop overwrites an index that a held resource's release reads, so the wrong one is released.**
```stet
repeat("i", "busy[i]", []),  // Finds the first free slot, which is 2.
acquire("locks[i]", "lock(&locks[i]);", "unlock(&locks[i]);"),
repeat("i", "i < n", [call("work(i);")]),
```
- Right: a refusal at step 3, or code that unlocks lock 2. SPEC.md says that each acquired resource is released exactly once, and README.md said "No loop starts on an index that's still needed". The author's text only reads the index, as README.md asks.
- Seen: it's built. It locks 2 and unlocks 3, with no warning.

**2. A loop that keeps one variable is still built, for many ways of writing the assignment.**
```stet
repeat("i", "i < n", [acquire("p", "/* next */ p = get();", "put(p);", fails_if("!p", "-1"))], keeps: ["p"]),
```
- Right: a refusal at step 1.loop.1, naming p, as there is without the comment. The ticket and README.md refuse a step that assigns to a kept name, and NOTES.md says that any assignment counts.
- Seen: it's built, and frees the last p twice. So do these:
  - `if (fast) p = get_fast(); else p = get_slow();`
  - `if (fast) { work(0); } p = get();`
  - `work(0), p = get();`
  - `call("p = get();")`, followed by an acquisition of p with blank code
- In Python, `p: IO = open(i)` and `if n: p = open(i)` are built too, and the code closes only the last p, once for each round.

**3. The cleanup reads an index that's inside a resource that has been released or handed over.**
```stet
acquire("dev", "dev = malloc(sizeof *dev);", "free(dev);", fails_if("!dev", "-1")),
repeat("dev->n", "dev->n < n", [acquire("ref", "hold();", "drop();")], keeps: ["ref"]),
release("dev"),
```
- Right: a refusal that names dev, by the ticket's must-hold 2 and rule 4 in NOTES.md. A field is allowed as an index, and the loop itself counts that as a use of dev.
- Seen: it's built. `free(dev);` is followed by `while (dev->n > 0) { dev->n -= 1; drop(); }`, which is a use after free. The same happens with `transfer(["dev"], "put(dev);")` as step 3, or with `release("ref")` as step 4.

**4. A keyword argument gets a sound loop refused.**
```stet
repeat("i", "i < n", [acquire("lock", "take(lock=lock)", "drop(lock)")], keeps: ["lock"]),
```
- Right: it's built, as it is with `take(lock)`. This Python assigns nothing, and the ticket says that other kept names stay as they are.
- Seen: "step 1.loop.1: lock is kept, but each round would overwrite it, so its name needs the loop's index".

**5. Punctuation outside ASCII in a name gives code that doesn't compile.** The name is `files["Q1–Q2"]`, with an en dash, and it needs a flag or a label, as when it's acquired in one arm of a branch.
- Right: code that compiles, since the author's own text does.
- Seen: the flag is `has_files_Q1–Q2`, which Python rejects, and gcc rejects the label. `files["user’s"]` fails too, and `files["größe"]` works.

### Known gaps, for the owner to decide
README.md or NOTES.md gives each of these. I tried them, and each is built with no warning.
- **Releasing a kept name changes the index.** After a loop that keeps m[i], acquire with `lock(i);` and `unlock(i);`, and release m[i]. It locks 3 and unlocks 0, and `finish("i")` returns 0. Should a later mention of the index be refused, or the index always be put back?
- **A kept name is only found as it's spelled.** After `release("m[i]")`, writing through `m[0]`, or through `m[j]` in a second loop, is a use after free. Must-hold 2 reads as if it would be refused.
- **The kind of quote matters.** After releasing `files["log"]`, Python's `files['log'].read()` is built.
- **Other loops that keep one variable.** Keeping p from `posix_memalign(&p, 8, 8);` frees it twice, and `p, err = get()` is built too.
- **Acquiring a released name again.** `if (!fast) { p = get(); }` counts as filling p, and frees it twice if `fast` is true. `retain(&p);` counts too.
- **Returning what's released.** `finish("(p)")` and `finish("(long)p")` free p and return it.
- **Text that isn't parsed.** A step that writes to the index leaves kept locks held, a `return` in a step skips the cleanup, and a transfer's `put(p); *p = 1;` is a use after free. A Python exception skips the cleanup too, which README.md doesn't say in those words.
- **A failed acquisition may be used.** If its failure carries on, a later `*p = 1;` is built.
- **Nested blocks can be huge.** 300 resources that are released oldest first, with a step that can fail after each release, make 77 MB of C, or 319 MB if each release is in a branch. Labeled exits make 1 MB.

## 2027-01-09, of c3bcef2
The code is the same as in the review above, so its bugs are still open. None of them is repeated here.

### What I tried
- I watched how the output grows as branches reorder what's held, and timed long else-if chains, 8,000 releases that use one device, 2,000 loops and a text of 200,000 lines. That found bug 1.
- I looked for wrong refusals. About 133,000 random procedures, many with a round's own resources among its kept ones, were built or refused just as a model of my own said, for any number of rounds. Half were refused, and none panicked.
- I wrote a syntax for Go, and 900 of those procedures compiled in both styles. I didn't run them.
- I wrote everyday C, Rust and Python by hand, along with loops that run no rounds and indexes that are read after their loop. That found the other bugs.

### Bugs
Each procedure ends with `finish("0")`, and each bug shows in both styles.

**1. With two resources that branches release and acquire again, the code grows exponentially.**
```stet
// take(x) is acquire(x, "lock(&x);", "unlock(&x);").
// relock(x) is branch("contended(&x)", [release(x), take(x)]).
take("a"), take("b"),
relock("a"), relock("b"), relock("b"), relock("a"),  // Repeat this line.
```
- Right: code that grows with the number of branches. Every path holds both locks after each branch, in one of two orders, and README.md says that 50,000 early releases take about a second. With the order a, b, a, b, 40 branches make 80 flags and 43 KB at once.
- Seen: each repeat triples the flags. Random orders blow up too, as does a `transfer` in place of the `release`. With three, four or eight locks it took more branches, nested inside each other.

| Branches | Flags | C, with labeled exits | Time |
|-|-|-|-|
| 8 | 38 | 6 KB | |
| 16 | 374 | 55 KB | |
| 24 | 3,398 | 0.5 MB | |
| 40 | 275,558 | 44 MB | 9 s |
| 44 | not counted | 134 MB | 94 s |

**2. A round's end sets an inner loop's index to 0, and the author's text then reads the wrong count.** This handles items in batches of four, for as long as the last batch was full. There are 10 items.
```stet
repeat("i", "i == 0 || j == 4", [
  repeat("j", "j < 4 && more()", [acquire("buf[j]", "buf[j] = get();", "put(buf[j]);")], keeps: ["buf[j]"]),
  call("flush(buf, j);"),
]),
```
- Right: it flushes 4, 4 and 2 items, as it does if that `call` is a `transfer` of buf[j]. A refusal would do too. README.md lets text read an index, and only says that an exit or a `release` step counts it down. This has neither before the read.
- Seen: it's built, flushes 4 items and returns 0. The other 6 are never handled, with no warning.

**3. A loop that keeps a released name makes it usable again, even if no round runs.**
```stet
acquire("node", "node = malloc(4);", "free(node);"),
release("node"),
repeat("i", "i < n", [acquire("node", "node = push(s);", "pop(s);")], keeps: ["node"]),
call("use(node);"),
```
- Right: a refusal at step 4, naming node, as there is without `keeps`. By the ticket's must-hold 2, a use after a release on any path is refused. A kept name does stand for its rounds "even if there were none", but on that path the variable still has what step 2 freed.
- Seen: it's built. If n is 0, AddressSanitizer reports a use after free.

**4. A Rust `let` condition gives code that doesn't compile, if the package negates it.**
```stet
acquire("lock", "", "unlock();", Failure { condition: "let Err(_) = try_lock()", steps: [] }),
```
- Right: code that compiles, as it does once the failure has a step, such as a `println!`. The condition is valid after `if` and declares nothing, and README.md doesn't say that a condition has to be an expression.
- Seen: `if !(let Err(_) = try_lock()) {`, which rustc rejects. A `branch` is negated in the same way if only its `otherwise` finishes.

### Known gaps, for the owner to decide
These follow from rules in README.md or NOTES.md, or from limits that they don't give. I tried each.
- **Everyday ways to acquire a round's own resource are refused.** Each of these gets "is used after it may have been handed over" at step 1.loop.1, though the procedure has no handover. `.ignoring` gets past it, but the message doesn't say so.
  - `p = malloc(sizeof *p);`
  - `enable(clk[i]);` for clk[i], which is a different one in each round
  - Python's `lock.acquire()` for lock, which also can't be taken again after `release("lock")`
  - Python's `f = open(f"part{i}")` for f, since the string's prefix counts as a mention
- **Python's strings count as uses.** After `release("f")`, `print(f"x")` is refused, and so is `log('lock is free')` after `release("lock")`.
- **The caller can get a resource whose part was just released.** Acquire dev and `dev->regs`, and `finish("dev", gives: ["dev"])`. It's built with no warning, releases `dev->regs` and returns dev. Should that be refused unless the part is listed too?
- **A target's own depth limit is passed with no warning.** A chain of 99 cases, each in the last one's `otherwise`, makes Python that fails with "too many levels of indentation", since there's no `elif`. 1,000 resources that can each fail make Rust that crashes rustc, in either style, and 300 with labeled exits compile.
- **A `//` comment at the end of a condition or a value** swallows the `) {` or `;` that's added after it.
