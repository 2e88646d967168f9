// A procedure can't return a resource that it releases.

import cleanup { Step, acquire, branch, call, fails_if, finish, transfer }
import ./samples { code_of, get, hold, returning_int, verdict_as_is }

fn page() -> Step {
  acquire("page", "page = malloc(4096);", "free(page);", fails_if("!page", "NULL"))
}

const dangling_page = "page is returned but may be released, so list it in `gives` or `if_held`"

test "a procedure can't release the resource that it returns" {
  value = each("page", " page ", "\n\tpage\n")
  expect verdict_as_is([page(), finish(value)], "T") == "step 2: {dangling_page}"
  expect not code_of([page(), finish(value, gives: ["page"])]).contains("free(page);")
}

test "an early return can't release the resource that it returns" {
  early = each(
    call("", fails_if("cached(page)", "page")),
    acquire("b", "b = get();", "put(b);", fails_if("!b", "page")),
    transfer(["page"], "", fails_if("take(page)", "page")),
    // The failure's `finish` is a step of its own.
    call("", fails_if("cached(page)", "page")).ignoring(["page"]),
  )

  expect verdict_as_is([page(), early, finish("page", gives: ["page"])], "T")
    == "step 2.failure.1: {dangling_page}"
}

test "a returned resource can't be released on even one path" {
  optional = each(branch("big", [page()]), branch("small", [], [page()]))
  expect verdict_as_is([optional, finish("page")], "T") == "step 2: {dangling_page}"
  expect not code_of([optional, finish("page", if_held: ["page"])]).contains("free(page);")
}

test "giving or ignoring another resource doesn't let the returned one be released" {
  last = each(finish("page", gives: ["a"]), finish("page").ignoring(["a"]))
  expect verdict_as_is([page(), hold("a"), last], "T") == "step 3: {dangling_page}"
}

test "a returned name may be any expression, however it's spaced" {
  expect verdict_as_is([hold("dev->regs"), finish("dev -> regs")], "T")
    == "step 2: dev->regs is returned but may be released, so list it in `gives` or `if_held`"
}

test "giving the caller a resource doesn't give its parts" {
  steps = [get("dev"), get("dev->regs"), finish("dev", gives: ["dev"])]
  expect returning_int(steps).emit(cleanup.python, :nested).ends_with("""
        if !dev->regs:
            result = -1
        else:
            result = dev
            put(dev->regs);
            return result
        put(dev);
        return result

    """)
}

test "a name that no path holds can be returned" {
  fd = acquire("fd", "fd = open(p, 0);", "close(fd);", fails_if("fd < 0", "fd"))
  expect not code_of([fd, finish("fd", gives: ["fd"])]).contains("close(fd);")
  expect verdict_as_is([branch("big", [page(), finish("0")]), finish("page")], "T") == "built"
}

test "a `finish` that ignores the name releases it and returns it" {
  last = each(finish("page"), finish("page").using(["page"])).ignoring(["page"])
  code = code_of([page(), last])
  expect code.contains("result = page;") and code.ends_with("free(page);\n    return result;\n}\n")
}

test "a value that's more than a name is returned as it is" {
  value = each("page->size", "(void *)page", "(page)", "pages")
  expect code_of([page(), finish(value)]).contains("free(page);")
}
