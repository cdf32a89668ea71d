// The routes for the timetable.
import error
import json { Json }
import server/http { Created, Reply, Request, Response, SignedIn }
import server/verbs { Verbs }
import ./access
import ./cargo { Kilograms, Station }
import ./paging { Listing, Wanted }
import ./state { database }
import ./train { max_wagons, Train, TrainName }
import ./wagon { Limits, Wagon, WagonNumber }
import ./wagon_list { wagon_list, WagonList }

pub fn add_routes(edit router: http.Router<Text>) {
  router.write("POST /trains", schedule)
  router.read("GET /trains", list)
  router.read("GET /trains/:id", show)
  router.read("GET /trains/:id/wagons", show_wagons)
}

data NewWagon { number: WagonNumber, max_load_kg: Kilograms, max_imbalance_kg: Kilograms }
type NewWagons = List<NewWagon> where 1 <= it.size <= max_wagons
type Stops = List<Station> where 1 <= it.size <= max_wagons

data NewTrain is Json {
  name: TrainName,
  cutoff_at: Moment,
  departs_at: Moment,
  stops: Stops,
  wagons: NewWagons,
}

data TrainView is Json {
  id: Text,
  name: Text,
  cutoff_at: Moment,
  departs_at: Moment,
  stops: List<Station>,
  wagon_count: Int,
}

fn train_view(id: Str, train: Train) -> TrainView {
  Train { name, cutoff_at, departs_at, stops, .. } = train
  TrainView { id, name, cutoff_at, departs_at, stops, wagon_count: train.wagons.size }
}

fn NewTrain.to_train(self, now: Moment) -> Train {
  error.check(now < @cutoff_at, "The cutoff has already passed.", code: "cutoff_passed")
  error.check(@cutoff_at <= @departs_at, "The cutoff is after the departure.", code: "cutoff_late")
  numbers = Set.of(@wagons.map(wagon => wagon.number))
  error.check(numbers.size == @wagons.size, "A wagon is listed twice.", code: "duplicate_wagon")

  wagons = @wagons.map(NewWagon { number, max_load_kg, max_imbalance_kg } => {
    Wagon(number, Limits { max_load_kg, max_imbalance_kg })
  })

  Train { name: @name, cutoff_at: @cutoff_at, departs_at: @departs_at, stops: @stops, wagons }
}

fn schedule(caller: SignedIn<Text>, request: Request, new: NewTrain) -> Response {
  access.permit(caller, :run_trains)
  database.write(request, caller, (state, tx) => {
    (id, train) = (tx.new_id(), new.to_train(tx.now))
    state.trains.insert(id, train)
    Created(train_view(id, train)).respond()
  })
}

fn list(caller: SignedIn<Text>, request: Request, wanted: Wanted) -> Listing<TrainView> {
  access.permit(caller, :see_timetable)
  database.read(request, state => {
    trains = state.trains.all_by(it => it.timetable)
    paging.listing(trains.page(wanted.from, wanted.limit, (id, train) => train_view(id, train)))
  })
}

fn show(caller: SignedIn<Text>, request: Request, id: Str) -> TrainView {
  access.permit(caller, :see_timetable)
  database.read(request, state => train_view(id, error.found(state.trains.get(id))))
}

fn show_wagons(caller: SignedIn<Text>, request: Request, id: Str) -> WagonList {
  access.permit(caller, :see_all_shipments)
  database.read(request, state => wagon_list(state, id, error.found(state.trains.get(id))))
}
