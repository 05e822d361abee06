import server/scenarios { power_loss, start }
import server/scenarios_disk { disk_store_rows }
import ../scenes { marketer, sender, with_server }

with scenarios

test "an opt-out is saved once, and outlasts a power failure" {
  with_server(() => {
    expect marketer().put("/shoppers/ann/opt-out", "").status() == 204
    expect sender().put("/shoppers/ann/opt-out", "").status() == 204
    power_loss()
    start([])
    expect disk_store_rows("opt_outs").size == 1
  })
}
