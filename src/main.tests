// These tests run the real main on a simulated machine.
import server/scenarios { CommandResult, run_command, write_file }

test "it reads a model, and says where one is wrong" with scenarios {
  scenarios.run(main, autostart: false, () => {
    write_file("blade.obj", "v 0 0 0\nv 1 0 0\nv 0 1 0\nf 1 2 3\nf 3 2 1\n")
    expect run_command("blade.obj") == CommandResult { stdout: "2 triangles\n" }

    write_file("blade.obj", "f 1 2\n")
    expect run_command("blade.obj").stderr.starts_with("blademap: blade.obj: line 1: ")
  })
}
