// A program that uses the package. It prints a driver's probe function, in both styles.

import cleanup { Description, Style, acquire, branch, call, fails_if, finish, transfer }

fn probe() -> Description {
  Description {
    header: "int probe(struct bus *bus)",
    result_type: "int",
    locals: ["struct device *dev;", "void *firmware;", "int rc;"],
    steps: [
      acquire("dev", "dev = device_new();", "device_free(dev);", fails_if("!dev", "-ENOMEM")),
      acquire("bus_lock", "mutex_lock(&bus->lock);", "mutex_unlock(&bus->lock);"),

      // Only some paths get the firmware, so its release gets a flag.
      branch("bus->needs_firmware", [
        acquire(
          "firmware",
          "firmware = load(bus);",
          "free(firmware);",
          fails_if("!firmware", "-ENOENT"),
        ),
        call("device_stage(dev, firmware);"),
      ]),

      call("rc = device_start(dev);", fails_if("rc < 0", "rc")),

      // If this succeeds, the bus owns the device, and a later step that named it would be refused.
      transfer(["dev"], "rc = bus_add(bus, dev);", fails_if("rc < 0", "rc")),
      finish("0"),
    ],
  }
}

fn main() {
  procedure = cleanup.build(probe())
  for style in Style.all {
    Console.print("/* {style} */\n{procedure.emit(cleanup.c, style)}")
  }
}
