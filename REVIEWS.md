# Reviews

## 2027-01-09, of 1f24344
### What I tried
- I called the package from a program of my own. About 440,000 random procedures had early releases, transfers, branches and nested loops, and none panicked. The 190,000 that were built ran in Python with real variables, on 8 random paths each, against a model of my own. 200 of them also ran through gcc and rustc, in both styles. All agreed, including those that put an index back.
- I wrote odd text, names and indexes by hand, and ran the C under AddressSanitizer. That found the bugs below.
- I timed large procedures with early releases, such as 20,000 names, 1,000 loops, 1,000 relockings and loops 200 deep. None took 3 seconds.

### Bugs
Each procedure ends with `finish("0")`, and n is 3. Bugs 1 to 3 show in both styles.

**1. A loop overwrites an index that a held resource's release reads, so the wrong one is released.**
```stet
repeat("i", "busy[i]", []),  // Finds the first free slot, which is 2.
acquire("locks[i]", "lock(&locks[i]);", "unlock(&locks[i]);"),
repeat("i", "i < n", [call("work(i);")]),
```
- Right: a refusal at step 3, or code that unlocks lock 2. SPEC.md says that each acquired resource is released exactly once, and README.md said "No loop starts on an index that's still needed". The author's text only reads the index, as README.md asks.
- Seen: it's built. It locks 2 and unlocks 3, with no warning.

**2. A loop that keeps one variable is still built, for many ways of writing the assignment.**
```stet
repeat("i", "i < n", [acquire("p", "/* next */ p = get();", "put(p);", fails_if("!p", "-1"))], keeps: ["p"]),
```
- Right: a refusal at step 1.loop.1, naming p, as there is without the comment. The ticket and README.md refuse a step that assigns to a kept name, and NOTES.md says that any assignment counts.
- Seen: it's built, and frees the last p twice. So do these:
  - `if (fast) p = get_fast(); else p = get_slow();`
  - `if (fast) { work(0); } p = get();`
  - `work(0), p = get();`
  - `call("p = get();")`, followed by an acquisition of p with blank code
- In Python, `p: IO = open(i)` and `if n: p = open(i)` are built too, and the code closes only the last p, once for each round.

**3. The cleanup reads an index that's inside a resource that has been released or handed over.**
```stet
acquire("dev", "dev = malloc(sizeof *dev);", "free(dev);", fails_if("!dev", "-1")),
repeat("dev->n", "dev->n < n", [acquire("ref", "hold();", "drop();")], keeps: ["ref"]),
release("dev"),
```
- Right: a refusal that names dev, by the ticket's must-hold 2 and rule 4 in NOTES.md. A field is allowed as an index, and the loop itself counts that as a use of dev.
- Seen: it's built. `free(dev);` is followed by `while (dev->n > 0) { dev->n -= 1; drop(); }`, which is a use after free. The same happens with `transfer(["dev"], "put(dev);")` as step 3, or with `release("ref")` as step 4.

**4. A keyword argument gets a sound loop refused.**
```stet
repeat("i", "i < n", [acquire("lock", "take(lock=lock)", "drop(lock)")], keeps: ["lock"]),
```
- Right: it's built, as it is with `take(lock)`. This Python assigns nothing, and the ticket says that other kept names stay as they are.
- Seen: "step 1.loop.1: lock is kept, but each round would overwrite it, so its name needs the loop's index".

**5. Punctuation outside ASCII in a name gives code that doesn't compile.** The name is `files["Q1–Q2"]`, with an en dash, and it needs a flag or a label, as when it's acquired in one arm of a branch.
- Right: code that compiles, since the author's own text does.
- Seen: the flag is `has_files_Q1–Q2`, which Python rejects, and gcc rejects the label. `files["user’s"]` fails too, and `files["größe"]` works.

### Known gaps, for the owner to decide
README.md or NOTES.md gives each of these. I tried them, and each is built with no warning.
- **Releasing a kept name changes the index.** After a loop that keeps m[i], acquire with `lock(i);` and `unlock(i);`, and release m[i]. It locks 3 and unlocks 0, and `finish("i")` returns 0. Should a later mention of the index be refused, or the index always be put back?
- **A kept name is only found as it's spelled.** After `release("m[i]")`, writing through `m[0]`, or through `m[j]` in a second loop, is a use after free. Must-hold 2 reads as if it would be refused.
- **The kind of quote matters.** After releasing `files["log"]`, Python's `files['log'].read()` is built.
- **Other loops that keep one variable.** Keeping p from `posix_memalign(&p, 8, 8);` frees it twice, and `p, err = get()` is built too.
- **Acquiring a released name again.** `if (!fast) { p = get(); }` counts as filling p, and frees it twice if `fast` is true. `retain(&p);` counts too.
- **Returning what's released.** `finish("(p)")` and `finish("(long)p")` free p and return it.
- **Text that isn't parsed.** A step that writes to the index leaves kept locks held, a `return` in a step skips the cleanup, and a transfer's `put(p); *p = 1;` is a use after free. A Python exception skips the cleanup too, which README.md doesn't say in those words.
- **A failed acquisition may be used.** If its failure carries on, a later `*p = 1;` is built.
- **Nested blocks can be huge.** 300 resources that are released oldest first, with a step that can fail after each release, make 77 MB of C, or 319 MB if each release is in a branch. Labeled exits make 1 MB.
