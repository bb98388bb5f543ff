// An animal shelter's service for stray holds, adoption queues and medical holds. NOTES.md lists
// the rules that must always hold, and README.md says how each is checked.

import cores
import settings
import system
import server/config
import server/http
import server/saved_state
import ./adopter_routes
import ./animal { Animal }
import ./animal_routes
import ./departure_routes
import ./medical_routes
import ./offer_routes
import ./privacy
import ./queue_routes
import ./shelter_routes
import ./sign_in
import ./state { database, State }

// When memory is short, a handover may still fit. So each change that could stop one asks for the
// store's reserve: a reclaim, a medical hold, or a change to the shelter's settings.
claim before Animal.reclaim inside saved_state.Database.write {
  saved_state.Tx.allow_when_full called
}

claim before Animal.place_medical_hold inside saved_state.Database.write {
  saved_state.Tx.allow_when_full called
}

claim before State.put_shelter inside saved_state.Database.write {
  saved_state.Tx.allow_when_full called
}

fn add_routes(edit router: http.Router<Text>) {
  shelter_routes.add_routes(edit router)
  adopter_routes.add_routes(edit router)
  animal_routes.add_routes(edit router)
  queue_routes.add_routes(edit router)
  offer_routes.add_routes(edit router)
  medical_routes.add_routes(edit router)
  departure_routes.add_routes(edit router)
  router.health("/healthz", () => true)
}

fn main() {
  system.private_file_modes()  // so that this machine's other users can't read what it saves
  host = settings.host("HOST") else "127.0.0.1"
  port = settings.port("PORT") else 8080
  tokens = sign_in.employee_tokens()
  http_config = http.Config { max_body: 65_536, logged_params: ["id", "date", "adopter", "hold"] }

  // Check the settings first, since opening the data may upgrade it, and that can't be undone.
  http_config.validate(host)
  with saved_state.Store = database.open() {
    cores.each(config.core_count(port), _ => {
      http.serve(
        host,
        port,
        http_config,
        request => sign_in.identify(request, tokens),
        http.coded_errors,
        add_routes,
        store: database.upkeep(),
      )
    })
  }
}
