// A service that stores mutation testing's kill matrices, and says which mutants and operators are
// worth running. NOTES.md lists the rules that must always hold.

import cores
import net
import semaphore { Semaphore }
import settings
import system
import tasks
import server/auth
import server/config
import server/http
import server/members
import server/saved_state
import ./accounts
import ./answer_cache
import ./answers
import ./intake
import ./privacy
import ./project_keys
import ./projects
import ./quota { Quota }
import ./runs
import ./state { database }
import ./sweep
import ./uploads

fn add_routes(edit router: http.Router<Text>) {
  accounts.add_routes(edit router)
  projects.add_routes(edit router)
  project_keys.add_routes(edit router)
  uploads.add_routes(edit router)
  runs.add_routes(edit router)
  answers.add_routes(edit router)
  router.health("/healthz", () => true)
}

fn sign_in(request: http.SignInRequest) -> auth.SignIn<Text> {
  members.identify_caller(request, database.members())
}

// Up to four cores serve requests. They share what main provides, and each has its own copy of
// anything that's created inside this call.
fn serve(host: net.Host, port: net.Port, http_config: http.Config) {
  cores.each(config.core_count(port), _ => {
    http.serve(
      host,
      port,
      http_config,
      sign_in,
      http.coded_errors,
      add_routes,
      store: database.upkeep(),
    )
  })
}

// HOSTS lists the names that the server answers to, and DATA is the folder for its data.
fn main() {
  system.private_file_modes()  // so that this machine's other users can't read what it saves
  host = settings.host("HOST") else "127.0.0.1"
  port = settings.port("PORT") else 8080

  http_config = http.Config {
    max_body: 65_536,
    time_limit: 2m,         // The dominators of a large, dense matrix can take tens of seconds.
    logged_params: ["id"],  // The log shows each write's :id, so it mustn't be a secret.
  }

  // Check the settings first, since opening the data may upgrade it, and that can't be undone.
  http_config.validate(host)
  member_quota = Quota.from_settings()

  // The Idempotency-Key header is ignored, since a reply that's kept for one is in nobody's quota.
  store_options = saved_state.Options { idempotency_key_ttl: 0s }
  with settings.Given = settings.give(member_quota),
      saved_state.Store = database.open(store_options),
      answer_cache.Kept = answer_cache.InMemory(),
      intake.Turn = Semaphore.new(1) {
    quota.count_all()
    _ = tasks.all(
      () => {
        serve(host, port, http_config)
        tasks.cancel_siblings()
      },
      () => sweep.run(),
    )
  }
}
