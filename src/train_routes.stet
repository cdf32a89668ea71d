// The routes for the timetable.
import error
import json { Json }
import server/http { Created, Reply, Request, Response, SignedIn }
import server/jobs
import server/saved_state { Tx }
import server/verbs { Verbs }
import ./access
import ./cargo { Kilograms, Station }
import ./dispatch
import ./makeup { TrainWeight }
import ./paging { Listing, Wanted }
import ./state { database, State }
import ./train { max_wagons, Train, TrainName, TrainStage }
import ./wagon { Limits, Wagon, WagonNumber }
import ./wagon_list { wagon_list, WagonList }

pub fn add_routes(edit router: http.Router<Text>) {
  router.write("POST /trains", schedule)
  router.read("GET /trains", list)
  router.read("GET /trains/:id", show)
  router.read("GET /trains/:id/wagons", show_wagons)
  router.write("POST /trains/:id/close", close)
  router.write("POST /trains/:id/depart", depart)
  router.write("POST /trains/:id/cancel", cancel)
  router.write("POST /trains/:id/swap", swap_wagon)
  router.background(() => {
    jobs.when_due(database, state => state.trains.times(it => it.due), attend)
  })
}

data NewWagon {
  number: WagonNumber,
  max_load_kg: Kilograms,
  max_imbalance_kg: Kilograms,
  tare_kg: Kilograms = 0,
}

fn NewWagon.to_wagon(self) -> Wagon {
  claim result.number == @number and result.tare_kg == @tare_kg and result.load is :empty
  claim result.limits.max_load_kg == @max_load_kg
  claim result.limits.max_imbalance_kg == @max_imbalance_kg

  NewWagon { number, max_load_kg, max_imbalance_kg, tare_kg } = self
  Wagon(number, Limits { max_load_kg, max_imbalance_kg }, tare_kg)
}

type NewWagons = List<NewWagon> where 1 <= it.size <= max_wagons
type Stops = List<Station> where 1 <= it.size <= max_wagons

data NewTrain is Json {
  name: TrainName,
  cutoff_at: Moment,
  departs_at: Moment,
  stops: Stops,
  wagons: NewWagons,
  in_blocks: Bool = false,
  max_train_kg: TrainWeight? = none,
}

data TrainView is Json {
  id: Text,
  name: Text,
  cutoff_at: Moment,
  departs_at: Moment,
  stops: List<Station>,
  stage: TrainStage,
  wagon_count: Int,
  booked_positions: Int,  // A wagon has two. This counts the shipments that stand by too.
  in_blocks: Bool,
  max_train_kg: TrainWeight?,
}

fn train_view(state: State, id: Str, train: Train) -> TrainView {
  Train { name, cutoff_at, departs_at, stops, stage, in_blocks, max_train_kg, .. } = train
  TrainView {
    id,
    name,
    cutoff_at,
    departs_at,
    stops,
    stage,
    wagon_count: train.wagons.size,
    booked_positions: state.booked_positions(id),
    in_blocks,
    max_train_kg,
  }
}

fn NewTrain.to_train(self, now: Moment) -> Train {
  claim if succeeds {
    result.stops == @stops
      and result.wagons.size == @wagons.size
      and result.max_train_kg == @max_train_kg
      and result.in_blocks == @in_blocks
  }

  claim if succeeds {
    every at, supplied in @wagons {
      result.wagons[at].number == supplied.number
        and result.wagons[at].limits.max_load_kg == supplied.max_load_kg
        and result.wagons[at].limits.max_imbalance_kg == supplied.max_imbalance_kg
        and result.wagons[at].tare_kg == supplied.tare_kg
    }
  }

  claim if succeeds { result.can_run() }

  error.check(now < @cutoff_at, "The cutoff has already passed.", code: "cutoff_passed")
  error.check(@cutoff_at <= @departs_at, "The cutoff is after the departure.", code: "cutoff_late")
  numbers = Set.of(@wagons.map(wagon => wagon.number))
  error.check(numbers.size == @wagons.size, "A wagon is listed twice.", code: "duplicate_wagon")
  repeats_stop = Set.of(@stops).size < @stops.size
  error.check(not (@in_blocks and repeats_stop), "A stop is listed twice.", code: "duplicate_stop")

  train = Train {
    name: @name,
    cutoff_at: @cutoff_at,
    departs_at: @departs_at,
    stops: @stops,
    wagons: @wagons.map(it => it.to_wagon()),
    max_train_kg: @max_train_kg,
    in_blocks: @in_blocks,
  }

  error.check(
    train.can_take_cargo(0),
    "The wagons alone are over the train's weight limit.",
    code: "over_train_weight",
  )
  train
}

fn schedule(caller: SignedIn<Text>, request: Request, new: NewTrain) -> Response {
  access.permit(caller, :run_trains)
  database.write(request, caller, (state, tx) => {
    (id, train) = (tx.new_id(), new.to_train(tx.now))
    dispatch.schedule(edit state, id, train, tx.now)
    Created(train_view(state, id, train)).respond()
  })
}

data Filter is http.Query { stage: TrainStage = :open }

fn list(
  caller: SignedIn<Text>,
  request: Request,
  filter: Filter,
  wanted: Wanted,
) -> Listing<TrainView> {
  access.permit(caller, :see_timetable)
  database.read(request, state => {
    trains = state.trains.all_by(it => it.timetable).under(filter.stage.name)
    paging.listing(
      trains.page(wanted.from, wanted.limit, (id, train) => train_view(state, id, train))
    )
  })
}

fn show(caller: SignedIn<Text>, request: Request, id: Str) -> TrainView {
  access.permit(caller, :see_timetable)
  database.read(request, state => train_view(state, id, error.found(state.trains.get(id))))
}

fn show_wagons(caller: SignedIn<Text>, request: Request, id: Str) -> WagonList {
  access.permit(caller, :see_all_shipments)
  database.read(request, state => wagon_list(state, id, error.found(state.trains.get(id))))
}

fn close(caller: SignedIn<Text>, request: Request, id: Str) -> Response {
  advance(caller, request, id, :close)
}

type Revision = Int where it >= 1
data Departure is Json { revision: Revision = 1 }

// The body may be left out, so it's only read as JSON if there is one.
fn depart(
  caller: SignedIn<Text>,
  request: Request,
  id: Str,
  body: http.Body,
  sent: http.Later<Departure>,
) -> Response {
  departure = if body.bytes.is_empty() { Departure {} } else { sent.read() }
  advance(caller, request, id, :depart(departure.revision))
}

fn cancel(caller: SignedIn<Text>, request: Request, id: Str) -> Response {
  advance(caller, request, id, :cancel)
}

type Step = close | depart(Revision) | cancel

// Responds with the wagon list as it is afterward.
fn advance(caller: SignedIn<Text>, request: Request, id: Str, step: Step) -> Response {
  access.permit(caller, :run_trains)
  database.write(request, caller, (state, tx) => {
    match step {
      :close => dispatch.close(edit state, id, tx.now)
      :depart(revision) => dispatch.depart(edit state, id, revision)
      :cancel => dispatch.cancel_train(edit state, id, tx.now)
    }

    http.json_of(200, wagon_list(state, id, state.train(id)))
  })
}

data Swap is Json { wagon: Text, replacement: NewWagon }

fn swap_wagon(caller: SignedIn<Text>, request: Request, id: Str, sent: Swap) -> Response {
  access.permit(caller, :run_trains)
  database.write(request, caller, (state, tx) => {
    access.permit_change(tx, :run_trains)
    dispatch.swap_wagon(edit state, id, sent.wagon, sent.replacement.to_wagon(), tx.now)
    http.json_of(200, wagon_list(state, id, state.train(id)))
  })
}

fn attend(edit state: State, edit tx: Tx, id: Str) { dispatch.attend(edit state, id, tx.now) }
