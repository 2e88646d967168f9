# cleanup
This package writes the error handling for generated code, in languages where resources are released by hand. It's meant for authors of binding and driver generators. You describe a procedure's steps, with your own text for each. The package writes the failure paths, which release just what has been acquired so far, newest first. It comes with syntaxes for C, Rust and Python, and you can give it another.

## Generating a procedure
Add the package to your program with `stet add DIR local/cleanup`, where DIR is this folder. Then describe a procedure, `build` it, and `emit` it.

```stet
import local/cleanup { Description, acquire, call, fails_if, finish }

fn main() {
  procedure = cleanup.build(Description {
    header: "char *read_page(const char *path)",
    result_type: "char *",
    locals: ["FILE *file;", "char *page;"],
    steps: [
      acquire("file", `file = fopen(path, "r");`, "fclose(file);", fails_if("!file", "NULL")),
      acquire("page", "page = malloc(4096);", "free(page);", fails_if("!page", "NULL")),
      call("", fails_if("fread(page, 4096, 1, file) != 1", "NULL")),
      finish("page", gives: ["page"]),
    ],
  })

  Console.print(procedure.emit(cleanup.c, :labeled))
}
```
That prints:
```c
char *read_page(const char *path)
{
    FILE *file;
    char *page;
    char * result;

    file = fopen(path, "r");
    if (!file) {
        return NULL;
    }
    page = malloc(4096);
    if (!page) {
        result = NULL;
        goto release_file;
    }
    if (fread(page, 4096, 1, file) != 1) {
        result = NULL;
        goto release_page;
    }
    result = page;
    goto release_file;
release_page:
    free(page);
release_file:
    fclose(file);
    return result;
}
```
demo/main.stet is a longer example, which generates a driver's probe function with a branch and a transfer.

### Describing the steps
| Step | What it does |
|-|-|
| `acquire(name, code, release, failure)` | It runs the code, and holds the resource unless that failed. The name is how your code refers to it, such as `buf` or `dev->regs`. |
| `call(code, failure)` | It runs the code. |
| `transfer(names, code, failure)` | It runs code that takes the resources over, which is called a *handover*. If it fails they're still held, unless you say `even_on_failure: true`, as `PyList_SetItem` needs. |
| `release(name, if_held)` | It [releases the newest resource early](#releasing-early), without waiting for an exit. |
| `branch(condition, then, otherwise)` | It runs one of two lists of steps. What either one acquires stays held. |
| `repeat(index, condition, steps, keeps)` | It runs [a loop](#loops). Each pass is a *round*, and only the resources that the loop *keeps* outlast their round. |
| `finish(value, gives)` | It works out the value, releases what's held and returns. The caller takes over the resources in `gives`, so list there any that you return. |

A step's failure is optional. `fails_if(condition, value)` returns the value. `Failure { condition, steps }` runs any steps, which can log and finish, try something else, or carry on without the resource. To hand over a resource that only some paths hold, list it in `if_held` on a `transfer` or a `finish`.

A step uses each resource that its text names. Add `.using(["buf"])` to the step if it reaches one through an alias, or `.ignoring(["buf"])` if a mention is no use, as in `buf = NULL;`.

If any path would misuse a resource, `build` fails with a `Refusal` that names the step, as in `step 3.then.1: buf is used after it may have been handed over`. The [refusals](#refusals) are listed below.

### Choosing a syntax and a style
`procedure.emit(syntax, style)` returns the source code. The syntax is `cleanup.c`, `cleanup.rust`, `cleanup.python` or your own `Syntax`, which is a record of templates, as in `Syntax { ..cleanup.c, indent: "\t" }`. src/syntax.stet lists the templates.

- The `:labeled` style puts the cleanup at the end, where exits share it. C jumps there with `goto`, and Rust breaks out of labeled blocks. Python has no labels, so it can't use this style.
- The `:nested` style has no jumps. What follows a failure goes in its `else`, and the shared releases come after both.

Both styles add the same flags, and only where branches disagree about what's held or about its order.

## What's proved
These rules are proved for every procedure that `build` accepts, on every path, for any number of rounds and in both styles. They're about the *lines* that `emit` lays out, which are your pieces of text and the ifs, loops, flag assignments, releases, labels, jumps and returns around them.

- **The lines do what you described.** They run your code and conditions in your order, work out your value, release just what's still held, and return that value. Each resource is released by the text that it was acquired with on that path.
- **Nothing leaks or is freed twice.** Each time that an acquisition succeeds, its release runs once, or the resource is handed over once. A failed acquisition is never released. No path acquires a name that it still holds, or lacks a resource that it has to hand over or release.
- **Releases run in reverse order of acquisition.** No exit, round's end or `release` step releases a resource while a newer one stays held.
- **Each round's resources are released with that round's index,** and with those of the loops around it. No round ends without what its loop keeps.
- **A value that's just a resource's name is never released on the way out,** unless that `finish` is `.ignoring` it.

The next four are proved for the names and indexes that the package finds in your text, and for what you declare with `.using`. They leave out what you're `.ignoring`.

- **No path uses a resource after it has been handed over or released,** or hands it over twice. There's [one exception](#what-a-loop-keeps), for a loop that runs no rounds.
- **No release uses a resource that a transfer has taken,** that a step or a round's end has released, or that was acquired after its own.
- **No loop starts on an index that's still needed,** by a loop around it, by an earlier loop whose kept resources are held, or by a held resource's release.
- **No text mentions an index that an early release or a round's end has counted down,** until another loop starts on it.

Two smaller rules are proved of the parts. Where two branches meet with the same list of resources and flags, no flag is added or assigned. And in the plan that both styles are laid out from, cleanup sequences that end in the same way share that ending.

The proofs take your text on trust, and have [other limits](#where-the-proofs-stop).

## What's only tested
- Writing the lines in a target's syntax is only tested. That covers the templates, the indentation, starting each flag as false, the loop that counts an index down, and choosing added names that aren't yours.
- So is reading your text. That covers finding names and indexes, telling them apart, telling a step that fills a name from one that reads it, the point in a step at which each use counts, and what `.using` and `.ignoring` do for a step's own code.
- The proofs only cover what a release sees in the indexes of the loops that it was acquired in. It's only tested that other text sees the right value in an index, and that a cleanup with no rounds to release doesn't read an index inside a resource that's gone.
- It's only tested that sound procedures are accepted, and that a refusal names the right step. So are the refusals that the rules above don't imply, such as the one about keeping one variable.
- The shape of the code is only tested: that a resource only has a flag if branches disagree about it, that labeled exits write a shared ending once, and that nested blocks have no jumps and stop sharing at `max_depth`.

The tests make random procedures with every kind of step, and compare each path with a plain model that keeps a real stack. They follow loops for up to two rounds. They both interpret the C, and run all three syntaxes through gcc, rustc and Python. AGENTS.md says where the tests are, and how to run them.

## Loops
```stet
import local/cleanup { Description, acquire, call, fails_if, finish, repeat }

fn main() {
  queue = acquire("q[i]", "q[i] = queue_new(i);", "queue_free(q[i]);", fails_if("!q[i]", "-ENOMEM"))
  procedure = cleanup.build(Description {
    header: "int set_up(struct queue **q, unsigned n)",
    result_type: "int",
    locals: ["unsigned i;"],
    steps: [
      repeat("i", "i < n", [queue], keeps: ["q[i]"]),
      call("", fails_if("start(q, n)", "-EIO")),
      finish("0", gives: ["q[i]"]),
    ],
  })

  Console.print(procedure.emit(cleanup.c, :labeled))
}
```
That prints:
```c
int set_up(struct queue **q, unsigned n)
{
    unsigned i;
    int result;

    i = 0;
    while (i < n) {
        q[i] = queue_new(i);
        if (!q[i]) {
            result = -ENOMEM;
            goto release_q_i;
        }
        i += 1;
    }
    if (start(q, n)) {
        result = -EIO;
        goto release_q_i;
    }
    return 0;
release_q_i:
    while (i > 0) {
        i -= 1;
        queue_free(q[i]);
    }
    return result;
}
```
The index is an integer variable that you declare, signed or unsigned. It starts at 0, the condition is asked before each round, and the index goes up by one after each round. A round can have any step, including another loop. There's no break or continue.

A round's *own* resources are those that it acquires and the loop doesn't keep, along with what an inner loop keeps. They're released at the round's end. Kept resources stay held, one for each round. An exit works out its value, and then counts the index back down to release them.

## Releasing early
```stet
import local/cleanup { Description, acquire, branch, call, fails_if, finish, release }

fn main() {
  procedure = cleanup.build(Description {
    header: "int probe(struct dev *dev)",
    result_type: "int",
    locals: ["char *buf;"],
    steps: [
      acquire("buf", "buf = malloc(64);", "free(buf);", fails_if("!buf", "-ENOMEM")),
      branch("dev->shared", [acquire("lock", "take(dev);", "drop(dev);")]),
      call("read_register(dev, buf);"),
      release("lock", if_held: true),
      finish("slow(buf)"),
    ],
  })

  Console.print(procedure.emit(cleanup.c, :labeled))
}
```
That prints:
```c
int probe(struct dev *dev)
{
    char *buf;
    int result;
    int has_lock = 0;

    buf = malloc(64);
    if (!buf) {
        return -ENOMEM;
    }
    if (dev->shared) {
        take(dev);
        has_lock = 1;
    }
    read_register(dev, buf);
    if (has_lock) {
        drop(dev);
    }
    result = slow(buf);
    free(buf);
    return result;
}
```
A `release` step has no text of its own, and can't fail. Every path has to hold the resource, unless you say `if_held: true`. Then it does nothing on a path that doesn't, even one that released it or handed it over earlier. No later exit or round's end releases it again.

It has to be the newest resource that's held. If you mean another order, use a transfer, as in `transfer(["power"], "power_off(dev);")`.

## The fine print
### Refusals
`build` refuses an unknown name, a blank name, release, condition or index, a missing or unexpected return value, and a step that can't be reached. It also refuses a procedure if any path:
- uses a resource after handing it over or releasing it, or does either again. A round's own resource counts as handed over once that round has ended.
- hands over or releases what it doesn't hold, or acquires a name that it still holds.
- has a release that uses something that's gone, or that was acquired after it.
- releases the resource whose name it returns.
- releases a resource early while it holds a newer one, even one that's handed over later.
- mentions an index that an early release or a round's end has counted down, before another loop starts on it. That includes an outer loop's condition, another loop's index, and a release, which counts where its resource is acquired.

It refuses a loop, and names a step inside as in `step 2.loop.1`, if:
- a round that reaches its end has handed over or released something from before the loop. A path that finishes inside the round may do that.
- a round can end without a kept resource, or with one of its own that's older than a kept one, or paths disagree about the kept ones' order or release text.
- a kept resource's release uses one of the round's own.
- a kept name is handed over or released inside its loop, is acquired by an inner loop, or isn't acquired in the loop at all.
- it plainly [keeps one variable](#what-a-loop-keeps).
- its index is that of a loop around it, or of an earlier one whose kept resources may still be held.
- it can start while a resource is held whose release mentions its index, even one that's handed over later, or that an outer loop's earlier round has kept.

### Your text
- **It isn't parsed.** Declare variables in `locals`, since steps are moved between blocks. A return, a jump or an exception in your text skips the cleanup, in Python as in any other language.
- **It may only read a loop's index,** and that isn't checked. Writing to the index, in the loop or while anything that it kept is held, makes the cleanup release the wrong rounds.
- **Every line is indented,** even inside a string literal. So write such a string on one line, with `\n` for its line breaks.
- **The result is saved in a variable** of `result_type` while the cleanup runs. So in C, leave off an outer `const`, and give a function pointer a typedef.

These are built, but the code may not compile:
- A name has punctuation outside ASCII, as `files["Q1–Q2"]` does, which ends up in its flag or label.
- A Rust condition starts with `let`, and the package negates it, as it does for a failure that has no steps.
- A condition or a value ends in a `//` comment, which swallows what's added after it.
- A release is a declaration or only a comment, which C may not allow after a label. In Python, any text that's only a comment needs a `pass` too.
- The result type is blank. Leave it out if the procedure returns nothing.
- The nesting goes past the target's own limit. About 100 branches inside one another do that in Python, and 1,000 resources that can each fail do in Rust.

### Finding uses
- **On an acquisition, `.using` and `.ignoring` cover the release too.** To declare a use by its code alone, put a blank `call("").using(["buf"])` just before it.
- **Some mentions that aren't uses still count.** Python's single-quoted strings do, so `log('lock is free')` mentions `lock`. So does a string's prefix, so `print(f"x")` mentions `f`.
- **Some uses aren't found.** A name's kind of quote matters, so `files['log']` isn't `files["log"]`. A string in a form that C, C++, C#, Go, Python and Rust don't have, such as Lua's `[["]]`, can hide the names after it. Declare such a use with `.using`.
- **An index is found just as a resource's name is, but `.ignoring` takes no index,** and neither does `.using`. The only way past a refusal about an index is to reword the text.
- **A failed acquisition's name can be used,** as in `PTR_ERR(clock)`. So if its failure carries on, a later `*p = 1;` is built.

### Acquiring a name again
A name can be acquired again once it has been handed over or released, as a round's own names are in every round but the first. That step may fill the variable, but may not read its old value.

- **Some everyday code counts as reading it.** `p = malloc(sizeof *p);`, `lock.acquire()` and `enable(clk[i]);` need `.ignoring` for a round's own resource, or after a handover or a release.
- **An assignment makes the name new even if the step fails,** so the failure of `fd = open(p);` can return `fd`. The assignment is taken to run, even if your text puts it under a condition.
- **Passing `&buf` counts as filling it,** whatever the call does, so `retain(&buf)` isn't caught there.

### Returning a resource
- **A resource that you return goes in `gives` or `if_held`.** That goes for a failure too, so write `fails_if(condition, "page")` as `Failure { condition, steps: [finish("page", gives: ["page"])] }`.
- **Only a value that's just the name is checked.** So `page->size` is built, and so is `(void *)page`, which dangles.
- **Giving the caller a resource doesn't give its parts.** If you acquire `dev` and `dev->regs`, and only list dev in `gives`, then `dev->regs` is released before dev is returned. List each part that the caller should get.

### What a loop keeps
- **Inside its loop, a kept name means that round's resource.** After the loop it stands for all of its rounds, even if there were none. Handing it over hands over all of them, and leaves the index and the other kept names as they were. Releasing it counts the index down.
- **Two names that one loop keeps alternate,** so neither can be released early while the other is held. Hand the other over first.
- **A kept name is only found as it's spelled,** so declare a use of `q[0]` or `q[j]` with `.using(["q[i]"])`.
- **A loop doesn't make a name usable again,** since it may run no rounds. If the name may have been released or handed over before the loop, using it afterward is refused, though its rounds can still be handed over or released. The exception is a name that mentions its loop's index, so a use of `q[i]` is built, even if it was released before the loop and no round runs.
- **A kept resource needs a place for each round,** as `q[i]` has, unless its release needs none, as with a lock or a stack. If the rounds share one variable, the last value is released once for each round. `p = get();` is refused if the name doesn't mention its loop's index and the release mentions the name.
- **That refusal misses many assignments.** It builds `get(&p);`, `p, err = get()`, `p: IO = open(i)`, `if (fast) p = get();`, an assignment after a comment or in another step, a release that reaches `p` through an alias, and `q[i / 2]`. It also wrongly refuses a keyword argument, as in `take(lock=lock)`, so pass that by position.
- **Releasing what a loop keeps uses each resource that its index mentions,** unless the loop is `.ignoring` it. With the index `dev->n`, handing dev over is refused if the kept rounds would be released later.
- **An index may be inside a name that its own loop keeps,** as `stack->n` is inside `stack`. It then has to outlive those releases, since the cleanup reads it once more after the last one.

### Size and speed
- **Flags can grow exponentially** where branches hand over or release resources, and take them again in changing orders. With two locks, 40 such branches have made over 250,000 flags.
- **Nested blocks can be large.** Each step that can fail goes a level deeper, so 4,000 of them make 64 MB of C, where labeled exits make 0.2 MB. An exit inside a round, or inside a branch that otherwise carries on, gets its own copy of the releases. So does every exit if sharing would go deeper than the syntax's `max_depth`, which is 90 for Python.
- **Other large procedures take about a second at most.** That's so of 2,000 resources, 200,000 calls that can't fail, branches 1,000 deep, 500 kept names, 50,000 early releases and loops 200 deep. Checking the order grows with the square of the number of resources that are held at once and released early, so 20,000 of those take longer.

### A syntax of your own
Each `emit` checks the syntax for templates that lack a hole, and for a blank `otherwise` or `return_nothing`. A syntax without `loops` only fails to emit a procedure that has one.

### Where the proofs stop
The rules under [What's proved](#whats-proved), apart from the two smaller ones, are the claims on `build` and `emit` in cleanup.stet. src/step_runs.stet, src/runs.stet and src/paths.stet define what a description means, and src/line_runs.stet and src/plan_runs.stet define what the lines do.

- The proofs assume that your text doesn't return, throw, jump, or write to an index or the added variables.
- They say when a release runs, and not what its variables hold by then.
- They trust the code that tells whether two names are the same resource or index, whether a kept name mentions its loop's index, and whether a step fills a name by assignment. They also assume that looking for a name doesn't panic.
- They don't say that every block in the lines is closed, or that the flags and `result` are declared.
- They start from a `Step`. The short functions that make and mark steps, such as `transfer` and `.using`, are only tested.
- They rely on a few checks of the package's own bookkeeping at a round's end and at an early release, such as that a round still has what it started with. Those run on every `build`, and would panic.
- They don't say that `build` and `emit` never panic.
