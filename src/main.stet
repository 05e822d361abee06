// A service that picks at most one campaign for each shopper. NOTES.md lists the rules that it has
// to keep. routes/ has the handlers, access.stet says who may call them, and state.stet has the
// data.

import cores
import semaphore
import settings
import system
import server/config
import server/http
import server/saved_state
import server/saved_state_disk
import ./access
import ./audience
import ./replies
import ./routes/batches
import ./routes/campaigns
import ./routes/opt_outs
import ./routes/results
import ./routes/shoppers
import ./slow_work
import ./state { database }
import ./submission
import ./upgrades

// A search can take a minute, so it's never part of a read, which a compaction would end after 10
// seconds. It's a computation of its own, or else part of the write for a batch that's twice
// overtaken.
claim before audience.find(_, _, _) inside slow_work.search, saved_state.Database.write { true }

fn add_routes(edit router: http.Router<Text>) {
  batches.add_routes(edit router)
  campaigns.add_routes(edit router)
  opt_outs.add_routes(edit router)
  results.add_routes(edit router)
  shoppers.add_routes(edit router)
  router.health("/healthz", () => true)
}

fn main() {
  system.private_file_modes()  // so that this machine's other users can't read what it saves
  host = settings.host("HOST") else "127.0.0.1"
  port = settings.port("PORT") else 8080
  tokens = access.read_tokens()
  http_config = http.Config { max_body: 65_536, logged_params: ["id"] }

  // A batch is decided however many came before it. Their keys are on disk, and it may have
  // to settle all that they enrolled.
  store_options = saved_state.Options {
    max_idempotency_keys_per_caller: system.no_limit,
    max_change_bytes: system.no_limit,
    idempotency_key_ttl: replies.retry_period,
  }

  // Check the settings first, since opening the data may upgrade it, and that can't be undone.
  http_config.validate(host)
  with saved_state.Store = saved_state_disk.open(database, store_options) {
    upgrades.compact_once() catch e {
      Log.line("couldn't compact the data, so it may be slow: {e}")
    }

    upgrades.note_old_contacts()

    with submission.Revisions = semaphore.Semaphore.new(1) {
      cores.each(config.core_count(port), _ => {
        http.serve(
          host,
          port,
          http_config,
          request => tokens.sign_in(request),
          http.coded_errors,
          add_routes,
          store: database.upkeep(),
        )
      })
    }
  }
}
