import server/scenarios { anonymous }
import ./scenes { with_server }

with scenarios

test "a caller needs a known token" {
  with_server(() => {
    stranger = anonymous().with_header("authorization", "Bearer [REDACTED]")
    expect stranger.put("/shoppers/ann/opt-out", "").status() == 401
    expect anonymous().put("/shoppers/ann/opt-out", "").status() == 401
    expect anonymous().get("/healthz").status() == 200
  })
}
