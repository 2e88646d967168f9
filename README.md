# cleanup
Generates procedures for languages with manual resource handling. You describe the steps, with your own text for each. The package writes the failure paths that release just what has been acquired so far, newest first, as nested blocks or as labeled exits. It has syntaxes for C, Rust and Python, and you can give it another.

Add it to a program with `stet add DIR local/cleanup`, where DIR is this folder.

```stet
import local/cleanup { Description, acquire, call, fails_if, finish }

fn main() {
  procedure = cleanup.build(Description {
    header: "char *read_page(const char *path)",
    result_type: "char *",
    locals: ["FILE *file;", "char *page;"],
    steps: [
      acquire("file", `file = fopen(path, "r");`, "fclose(file);", fails_if("!file", "NULL")),
      acquire("page", "page = malloc(4096);", "free(page);", fails_if("!page", "NULL")),
      call("", fails_if("fread(page, 4096, 1, file) != 1", "NULL")),
      finish("page", gives: ["page"]),
    ],
  })

  Console.print(procedure.emit(cleanup.c, :labeled))
}
```
That prints:
```c
char *read_page(const char *path)
{
    FILE *file;
    char *page;
    char * result;

    file = fopen(path, "r");
    if (!file) {
        return NULL;
    }
    page = malloc(4096);
    if (!page) {
        result = NULL;
        goto release_file;
    }
    if (fread(page, 4096, 1, file) != 1) {
        result = NULL;
        goto release_page;
    }
    result = page;
    goto release_file;
release_page:
    free(page);
release_file:
    fclose(file);
    return result;
}
```
demo/main.stet generates a driver's probe function, with a branch, a flag and a transfer, in both styles.

## Describing a procedure
| Step | What it does |
|-|-|
| `acquire(name, code, release, failure)` | Runs the code, and holds the resource unless that failed. The name is how your code refers to it, such as `buf` or `dev->regs`. |
| `call(code, failure)` | Runs the code. |
| `transfer(names, code, failure)` | Runs code that takes the resources over. If it fails they're still held, unless you say `even_on_failure: true`, as `PyList_SetItem` needs. |
| `release(name, if_held)` | Releases the newest resource right there. See [Releasing early](#releasing-early). |
| `branch(condition, then, otherwise)` | Runs one of two lists of steps. What either acquires stays held. |
| `repeat(index, condition, steps, keeps)` | Runs rounds of steps while the condition is true. See [Loops](#loops). |
| `finish(value, gives)` | Works out the value, releases what's held and returns. The caller takes over the resources in `gives`, so list there any that you return. |

- **Failures** are optional. `fails_if(condition, value)` returns the value. `Failure { condition, steps }` runs any steps, which can log and finish, try something else, or carry on without the resource.
- **Optional resources,** which only some paths hold, are handed over by listing them in `if_held` on a `transfer` or a `finish`, and released early with `if_held: true`.
- **A step uses each resource that its text names.** Add `.using(["buf"])` if it reaches one through an alias, or `.ignoring(["buf"])` if a mention is no use, as in `buf = NULL;`. On an acquisition, both cover the release too. To declare a use by its code alone, put a blank `call("").using(["buf"])` just before it.
- **A resource that you return goes in `gives`,** or in `if_held`. `finish("page")` is refused if any path would release page, unless that step is `.ignoring(["page"])`. The same goes for `fails_if(condition, "page")`, so write that as `Failure { condition, steps: [finish("page", gives: ["page"])] }`. Only a value that's just the name is checked, so `page->size` is built, and so is `(void *)page`, which dangles.
- **Giving the caller a resource doesn't give its parts.** If you acquire `dev` and `dev->regs`, and only list dev in `gives`, that's built, and `dev->regs` is released before dev is returned. List each part that the caller should get.
- **Some uses aren't found.** When a name is acquired again, passing `&buf` counts as filling it, so `retain(&buf)` there isn't caught after a handover. A string in a form that C, C++, C#, Go, Python and Rust don't have, such as Lua's `[["]]`, can hide the names after it. Declare such a use with `.using`.
- **A name that's acquired again by assignment,** as in `fd = open(p);`, is new even if that step fails, so its failure can return `fd`. The assignment is taken to run, even if your text puts it under a condition.
- **Your text isn't parsed.** Declare variables in `locals`, since steps are moved between blocks. Don't return or jump in the text, since that would skip the cleanup. In Python, a text that's only a comment needs a `pass` too.
- **Every line of a text is indented,** even inside a string literal. So write such a string on one line, with `\n` for its line breaks.
- **The result is saved in a variable** of `result_type` while the cleanup runs. So in C, leave off an outer `const`, and give a function pointer a typedef.

`build` fails with a `Refusal`, which names the step, as in `step 3.then.1: buf is used after it may have been handed over`. It refuses a procedure if any path:
- uses a resource after handing it over or releasing it, or does either again
- hands over or releases what it doesn't hold, or acquires a name that it still holds
- has a release that uses something handed over or released, or something acquired after it
- releases the resource whose name it returns
- releases a resource early while it still holds a newer one
- starts a loop while it holds a resource whose release mentions that loop's index
- has to count down an index that's inside a resource that it has handed over or released
- uses a name after a loop that keeps it, if it released that name or handed it over before the loop, with [one limit](#loops)
- has text that mentions an index after an early release or a round's end has counted it down

An index is found in text just as a resource's name is. `build` also refuses an unknown name, a blank name, release or condition, a missing or unexpected return value, and a step that can't be reached.

## Loops
```stet
import local/cleanup { Description, acquire, call, fails_if, finish, repeat }

fn main() {
  queue = acquire("q[i]", "q[i] = queue_new(i);", "queue_free(q[i]);", fails_if("!q[i]", "-ENOMEM"))
  procedure = cleanup.build(Description {
    header: "int set_up(struct queue **q, unsigned n)",
    result_type: "int",
    locals: ["unsigned i;"],
    steps: [
      repeat("i", "i < n", [queue], keeps: ["q[i]"]),
      call("", fails_if("start(q, n)", "-EIO")),
      finish("0", gives: ["q[i]"]),
    ],
  })

  Console.print(procedure.emit(cleanup.c, :labeled))
}
```
That prints:
```c
int set_up(struct queue **q, unsigned n)
{
    unsigned i;
    int result;

    i = 0;
    while (i < n) {
        q[i] = queue_new(i);
        if (!q[i]) {
            result = -ENOMEM;
            goto release_q_i;
        }
        i += 1;
    }
    if (start(q, n)) {
        result = -EIO;
        goto release_q_i;
    }
    return 0;
release_q_i:
    while (i > 0) {
        i -= 1;
        queue_free(q[i]);
    }
    return result;
}
```
The index is an integer variable that you declare, signed or unsigned. It starts at 0, the condition is asked before each round, and it goes up by one after each round. A round can have any step, including another loop. There's no break or continue.

- **A round's own resources** are those that it acquires and the loop doesn't keep, and what an inner loop keeps. They're released at the round's end, newest first. A later use is refused, in the same words as one after a handover.
- **Kept resources** stay held, one for each round. An exit works out its value, and then counts the index back down to release them.
- **Releasing what a loop keeps uses each resource that its index mentions.** With the index `dev->n`, handing dev over is refused if the kept rounds would be released later, just as if their release named dev. That leaves out a name that the loop is `.ignoring`.
- **After the loop, a kept name stands for all of its rounds,** even if there were none. Handing it over hands over all of them, and leaves the other kept names held.
- **A loop doesn't make a name usable again,** since it may run no rounds. If the name may have been released or handed over before the loop, using it afterward is refused, though its rounds can still be handed over or released. That doesn't cover a kept name that mentions its loop's index, so a use of `q[i]` after the loop is built, even if `q[i]` was released before it and no round runs.
- **An index can't be read once it may have been counted down,** by an early release, or by a round's end that releases what an inner loop kept. Any of your text that mentions it is refused, including a release, an outer loop's condition and another loop's index, until a loop starts on it again. Handing the kept names over leaves the index as it was.
- **`.ignoring` takes no index,** and neither does `.using`. The only way past a refusal about an index is to reword the text.
- **An index may be inside a name that its own loop keeps,** as `stack->n` is inside `stack`. It then has to outlive those releases, since the cleanup reads it once more after the last one.
- **Your text may only read the index.** That isn't checked. Writing to it, in the loop or while anything that it kept is held, makes the cleanup release the wrong rounds.
- **A kept resource needs a place for each round,** as `q[i]` has, unless its release needs none, as with a lock or a stack. Only the plainest mistake is refused: a step that assigns to a kept name, as in `p = get();`, if the name doesn't mention its loop's index and the release mentions the name. So `get(&p);`, `p, err = get()`, a release that reaches `p` through an alias and `q[i / 2]` are all built, though their rounds share a variable.
- **A kept name is only found in text as it's spelled,** so declare a use of `q[0]` or `q[j]` with `.using(["q[i]"])`.

The refusals above apply to paths with any number of rounds, and name a step inside as in `step 2.loop.1`. `build` also refuses a loop if:
- a round that reaches its end has handed over or released something from before the loop. A path that finishes inside the round may.
- a round can end without a kept resource, or with one of its own that's older than a kept one, or paths disagree about the kept ones' order or release text
- a kept resource's release uses one of the round's own
- a kept name is handed over or released inside its loop, is acquired by an inner loop, or isn't acquired in the loop at all
- it keeps one variable, as above
- its index is blank, or is that of an enclosing loop, or of an earlier one whose kept resources may still be held
- it can start while a resource is held whose release mentions its index, even one that's handed over later, or that an outer loop's earlier round has kept

## Releasing early
```stet
import local/cleanup { Description, acquire, branch, call, fails_if, finish, release }

fn main() {
  procedure = cleanup.build(Description {
    header: "int probe(struct dev *dev)",
    result_type: "int",
    locals: ["char *buf;"],
    steps: [
      acquire("buf", "buf = malloc(64);", "free(buf);", fails_if("!buf", "-ENOMEM")),
      branch("dev->shared", [acquire("lock", "take(dev);", "drop(dev);")]),
      call("read_register(dev, buf);"),
      release("lock", if_held: true),
      finish("slow(buf)"),
    ],
  })

  Console.print(procedure.emit(cleanup.c, :labeled))
}
```
That prints:
```c
int probe(struct dev *dev)
{
    char *buf;
    int result;
    int has_lock = 0;

    buf = malloc(64);
    if (!buf) {
        return -ENOMEM;
    }
    if (dev->shared) {
        take(dev);
        has_lock = 1;
    }
    read_register(dev, buf);
    if (has_lock) {
        drop(dev);
    }
    result = slow(buf);
    free(buf);
    return result;
}
```
`release` runs the release text that the resource's acquisition gave on that path. It has no text of its own, and can't fail.

- **Every path has to hold the resource,** unless you say `if_held: true`. Then it does nothing on a path that doesn't, even one that released it or handed it over earlier.
- **It has to be the newest resource that's held.** It's refused if any path that holds it still holds a newer one, even one that's handed over later. If you mean another order, use a transfer, as in `transfer(["power"], "power_off(dev);")`.
- **No later exit or round's end releases it again.** As after a handover, later uses are refused, including those by another resource's release, and the name can be acquired again.
- **After a loop, a kept name releases all of its rounds,** newest first, each with its own index. That counts the index down, so your text can't mention it again until another loop starts on it.
- **Two names that one loop keeps alternate,** so neither can be released while the other is held. Hand the other over first.

## Emitting it
`procedure.emit(syntax, style)` returns the source code. The syntax is `cleanup.c`, `cleanup.rust`, `cleanup.python` or your own `Syntax`, which is a record of templates, as in `Syntax { ..cleanup.c, indent: "\t" }`. src/syntax.stet lists them. Its `loops` say how loops are written, and without them it only fails to emit a procedure that has one.

- `:labeled` puts the cleanup at the end, where exits share it. C jumps there with `goto`, and Rust breaks out of labeled blocks. Python has no labels, so that fails.
- `:nested` has no jumps. What follows a failure goes in its `else`, and the shared releases come after both. An exit inside a round, or inside a branch that otherwise carries on, gets its own copy of them. So does every exit if sharing would go deeper than the syntax's `max_depth`, which is 90 for Python, since that allows 100 levels.

Both styles use the same flags, and only where branches disagree about what's held or about its order.

## What's proved
These hold for every procedure that `build` accepts, on every path and for any number of rounds, in both styles. They're about the *lines* that `emit` lays out: your pieces of text, and the ifs, loops, unwindings, flag assignments, releases, labels, jumps and returns around them. Writing those lines in a target's syntax is only tested.

- **The lines do what you described.** They run your code and conditions in your order, work out your value, release just what's still held, newest first, each with its own release text, and return that value. A failed acquisition isn't held, so it's never released. A transfer hands over all that it lists, unless it fails without `even_on_failure`.
- **Releases run in reverse order of acquisition, early ones included.** No exit, round's end or `release` step releases a resource while a newer one stays held.
- **A `release` step releases its resource right there,** by the text that it was acquired with on that path. On a path that doesn't hold it, nothing is released, and that's only accepted with `if_held`. A kept name's rounds are each released with their own index.
- **Loops release each round's resources with that round's index,** and with those of the loops around it. A round's own are released at its end, before the condition is asked again. Kept ones are released on the way out, newest first, unless their name was handed over or released. No round ends without what it keeps. No loop starts on the index of a loop around it, or of an earlier loop whose kept resources are still held.
- **No loop starts on an index that a held resource's release mentions.** For what a loop keeps, that includes the indexes that are mentioned in that loop's own.
- **No text mentions an index that an early release or a round's end has counted down,** until another loop starts on it. A release's text counts where its resource is acquired.
- **Nothing leaks or is freed twice.** Each time that an acquisition succeeds, its release text runs once, or the resource is handed over once. No path acquires a name that it still holds, or lacks a resource that it has to hand over or release.
- **No path uses a resource after handing it over,** or after a step or a round's end has released it, or hands it over twice. A loop that keeps the name and runs no rounds doesn't change that, unless the name mentions the loop's index, though it gives the name rounds of its own to hand over or release.
- **No release uses what a transfer, a `release` step or a round's end has taken,** or what was acquired after it. That includes all that its acquisition is `.using`, and if its loop keeps it, the other resources that the loop's index mentions.
- **A value that's just a resource's name is never released on the way out,** unless that `finish` is `.ignoring` it. Inside its loop, a kept name only means that round's resource.

The last three rules only cover what you declare with `.using`, and the names that the package finds in your text and you aren't `.ignoring`. Finding those names is only tested, and so is the point in a step at which each use counts. The same goes for finding the indexes that a text mentions.

Two smaller rules are proved of the parts:
- Where two branches meet with the same list of resources and flags, no flag is added or assigned.
- In the plan, cleanup sequences that end in the same way share that ending. That labeled exits write it out once is only tested, and nested blocks may repeat it.

The rules on lines, order, loops, indexes, leaks, releases and values are the claims on `emit` and `build`, in cleanup.stet. What a description means is defined in src/step_runs.stet, src/runs.stet and src/paths.stet, and what lines do in src/line_runs.stet and src/plan_runs.stet.

### Where the proofs stop
- Your text isn't parsed. The proofs assume that it doesn't return, throw, jump, or write to an index or the added variables.
- They say when a release text runs, and not what its variables hold by then. So a loop whose rounds keep their resources in one variable can still be built, and release the wrong thing. Only some of those are refused.
- They trust the code that tells whether two names are the same resource or index, whether a kept name mentions its loop's index, and whether a step fills a name by assignment. They also assume that looking for a name doesn't panic.
- They don't say that every block in the lines is closed, or that the flags and `result` are declared.
- They start from a `Step`. The short functions that make and mark steps, such as `transfer` and `.using`, are only tested.
- They rely on a few checks of the package's own bookkeeping at a round's end and at an early release, such as that a round still has what it started with. Those run on every `build`, and would panic.
- They don't say that `build` accepts a sound procedure, or that it and `emit` never panic.

## What's only tested
- Turning lines into text: the templates, the indentation, declaring each flag as false, writing an unwinding as a guarded loop that counts down, and choosing added names that aren't yours.
- Finding uses in text, what `.using` and `.ignoring` do for a step's own code, telling names apart, and telling a step that fills a name from one that reads it.
- The value that your text sees in an index. The proofs only cover what a release sees in the indexes of the loops that it was acquired in. So it's only tested that counting one loop's index down never spoils it for another resource's release that's still to run.
- That an unwinding with no rounds to release doesn't read an index inside a resource that's gone.
- That sound procedures are accepted, the refusals that the rules above don't imply, such as the one about keeping one variable, and the step that a refusal names.
- That across a whole procedure, a resource only has a flag if branches disagree about it, and that nested blocks have no jumps and stop sharing at `max_depth`.

Every path of random procedures is compared with a plain model that keeps a real stack, both by interpreting the C and by running the output of all three syntaxes through gcc, rustc and Python. Those procedures have blank code, `.using`, `.ignoring`, values that are just a name, steps that hand over several resources, early releases, text that reads any index, an index inside a resource, and loops, which are followed for up to two rounds. Procedures with 2,000 resources, 200,000 calls that can't fail, branches 1,000 deep, 500 kept names, 50,000 early releases or loops 200 deep each take about a second at most. Checking the order grows with the square of the number of resources that are held at once and released early, so 20,000 of those take longer. In nested blocks, each step that can fail goes a level deeper, so 4,000 of them make 64 MB of C, where labeled exits make 0.2 MB.

slow/importer.sh, which `stet test` doesn't run, builds and proves each example above as a program of its own. Run it after changing a proof, since an importer proves some of the claims again under stricter rules.

A `Syntax` is checked at run time, on each `emit`, for templates that lack a hole, and for a blank `otherwise` or `return_nothing`.
