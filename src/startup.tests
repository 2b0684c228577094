// A scene can only pretend that memory is short. The scripts in test/ really fill it.
import runtime
import server/scenarios { kill, set_disk_fault, start }
import ./scenes { everyday, open_with_macaw, with_server }

with scenarios

test "a server that's short of memory starts with all of its data, even on a full disk" {
  is_disk_full = each(false, true)
  with_server(() => {
    crew = open_with_macaw()
    crew.play(crew.publish(everyday))
    paths = ["/gestures/wave", "/shows/medley", "/figures/macaw/releases", "/figures/macaw/stage"]
    seen = paths.map(path => crew.otto.get(path).body)

    kill()
    runtime.simulate_memory_shortage(true)
    if is_disk_full { set_disk_fault(:full) }
    start([])
    expect paths.map(path => crew.otto.get(path).body) == seen
  })
}
