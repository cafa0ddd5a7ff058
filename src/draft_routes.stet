// The routes by which analysts edit the draft.
import error
import json { Json }
import time { YearMonth }
import server/http { Request, Response }
import server/verbs { Verbs }
import ./access { Analyst }
import ./categories { Code, Kind, Name }
import ./chain { Price, Weight }
import ./draft { Year }
import ./preparing { MissingList }
import ./state { database }

pub fn add_routes(edit router: http.Router<Text>) {
  router.read("GET /draft", overview)
  router.write("PUT /draft/categories/:code", set_category)
  router.write("DELETE /draft/categories/:code", remove_category)
  router.read("GET /draft/weights/:year", weights_in)
  router.write("PUT /draft/weights/:year", set_weights)
  router.write("DELETE /draft/weights/:year", remove_weights)
  router.read("GET /draft/prices/:month", prices_in)
  router.write("PATCH /draft/prices/:month", change_prices)
  router.with(
    preparing.route_limits,
    group => group.read("GET /draft/missing/:month", list_missing),
  )
}

data CategoryLine { code: Code, name: Name, kind: Kind, parent: Code? }

data Overview is Json {
  categories: List<CategoryLine>,
  years_with_weights: List<Int>,
  months_with_prices: List<YearMonth>,
}

fn overview(_: Analyst, request: Request) -> Overview {
  database.read(request, state => Overview {
    categories: state.draft.categories.all().to_list().map(((code, category)) => {
      CategoryLine { code, name: category.name, kind: category.kind, parent: category.parent() }
    }),
    years_with_weights: state.draft.weights.all().keys(),
    months_with_prices: state.draft.prices.all().keys(),
  })
}

data CategoryForm is Json { name: Name, kind: Kind, parent: Code }

fn set_category(caller: Analyst, request: Request, code: Code, form: CategoryForm) -> Response {
  database.write(request, caller, (state, _) => {
    state.draft.set_category(code, form.name, form.kind, form.parent)
    http.empty(204)
  })
}

fn remove_category(caller: Analyst, request: Request, code: Code) -> Response {
  database.write(request, caller, (state, _) => {
    state.draft.remove_category(code)
    http.empty(204)
  })
}

data Weights is Json { weights: Map<Code, Weight> }

// An empty `release` names none, and mustn't be taken to mean the draft.
data Source { release: Text? = none }
Source is http.Query { null_is_none = false }

fn weights_in(_: Analyst, request: Request, year: Year, source: Source) -> Weights {
  weights = database.read(request, state => match source.release {
    some(release) => state.archive.weights_in(release, year)
    none => state.draft.weights.get(year)
  })

  Weights { weights: error.found(weights) }
}

fn set_weights(caller: Analyst, request: Request, year: Year, form: Weights) -> Response {
  database.write(request, caller, (state, _) => {
    state.draft.set_weights(year, form.weights)
    http.empty(204)
  })
}

fn remove_weights(caller: Analyst, request: Request, year: Year) -> Response {
  database.write(request, caller, (state, _) => {
    state.draft.remove_weights(year)
    http.empty(204)
  })
}

data Prices is Json { prices: Map<Code, Price> }

fn prices_in(_: Analyst, month: YearMonth) -> Prices {
  Prices { prices: error.found(database.state().draft.prices.get(month)) }
}

data PriceChanges is Json { prices: Map<Code, Price?> }

fn change_prices(
  caller: Analyst,
  request: Request,
  month: YearMonth,
  form: PriceChanges,
) -> Response {
  database.write(request, caller, (state, _) => {
    state.change_prices(month, form.prices)
    http.empty(204)
  })
}

fn list_missing(_: Analyst, request: Request, month: YearMonth) -> MissingList {
  database.read(request, state => preparing.list_missing(state.draft, month))
}
