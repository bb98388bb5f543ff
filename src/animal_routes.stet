// Staff record arrivals, and everyone may see the animals.
// privacy.stet proves what the `pub` functions give away, so keep logic out of their handlers.
import json { Json }
import time { Date }
import server/http { Created, Reply, Request, Response, SignedIn }
import server/verbs { Verbs }
import ./access { AsStaff, check_role }
import ./adopter_routes { PageSize }
import ./animal { Animal, Description, Status }
import ./search { Search, SearchText }
import ./shelter { Shelter }
import ./state { database, State }

pub fn add_routes(edit router: http.Router<Text>) {
  router.write("POST /animals", record_arrival)
  router.read("GET /animals", list)
  router.read("GET /animals/:id", show)
}

// Adopters see this too, so it names nobody.
pub data AnimalView {
  id: Text,
  description: Text,
  status: Status,
  arrived_on: Date,
  release_on: Date?,  // none once it has left
  on_medical_hold: Bool,
  adoptable: Bool,
  queue_size: Int,
}

AnimalView is Json { writes_null = true }

pub fn view(id: Str, animal: Animal, shelter: Shelter, today: Date) -> AnimalView {
  is_in_care = animal.status() is :in_care
  AnimalView {
    id,
    description: animal.description,
    status: animal.status(),
    arrived_on: animal.arrived_on,
    release_on: if is_in_care { animal.release_day(shelter) } else { none },
    on_medical_hold: not animal.medical_holds.is_empty(),
    adoptable: animal.is_adoptable(shelter, today),
    queue_size: if is_in_care { animal.queue.size } else { 0 },
  }
}

data Arrival is Json { description: Description }

fn record_arrival(staff: AsStaff, request: Request, arrival: Arrival) -> Response {
  database.write(request, staff.caller, (state, tx) => {
    check_role(tx, :staff)
    shelter = state.shelter()
    id = tx.new_id()
    today = shelter.today(tx.now)
    animal = Animal.arrive(arrival.description, shelter, today)
    state.animals.insert(id, animal)
    Created(view(id, animal, shelter, today)).respond()
  })
}

data Wanted is http.Query {
  status: Status = :in_care,
  q: SearchText = "",
  from: Text = "",
  limit: PageSize = 50,
}

data AnimalPage { animals: List<AnimalView>, next: Text? }
AnimalPage is Json { writes_null = true }

pub fn entry(
  search: Search,
  id: Str,
  animal: Animal,
  shelter: Shelter,
  today: Date,
) -> AnimalView? {
  claim (result is not none) == search.finds(animal)
  claim if result is some(shown) { shown == view(id, animal, shelter, today) }

  if search.finds(animal) { view(id, animal, shelter, today) } else { none }
}

fn list(caller: SignedIn<Text>, request: Request, wanted: Wanted) -> AnimalPage {
  now = Clock.now()
  search = Search(wanted.q, caller.role)
  database.read(request, state => {
    // No animal can arrive before the shelter is set up.
    shelter = state.find_shelter() else return AnimalPage { animals: [], next: none }
    today = shelter.today(now)
    rows = state.animals.all_with_key(it => it.status, wanted.status.name)
    page = rows.page(
      wanted.from,
      wanted.limit,
      (id, animal) => entry(search, id, animal, shelter, today),
    )
    AnimalPage { animals: page.items, next: page.next }
  })
}

fn show(_: SignedIn<Text>, request: Request, id: Str) -> AnimalView {
  now = Clock.now()
  database.read(request, state => find_animal(state, id, now))
}

pub fn find_animal(state: State, id: Str, now: Moment) -> AnimalView {
  (animal, shelter) = (state.animal(id), state.shelter())
  view(id, animal, shelter, shelter.today(now))
}
