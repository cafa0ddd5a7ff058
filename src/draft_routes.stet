// The routes by which analysts edit the draft.
import json { Json }
import server/http { Request, Response }
import server/verbs { Verbs }
import ./access { Analyst }
import ./categories { Code, Kind, Name }
import ./state { database }

pub fn add_routes(edit router: http.Router<Text>) {
  router.write("PUT /draft/categories/:code", set_category)
}

data CategoryForm is Json { name: Name, kind: Kind, parent: Code }

fn set_category(caller: Analyst, request: Request, code: Code, form: CategoryForm) -> Response {
  database.write(request, caller, (state, _) => {
    state.draft.set_category(code, form.name, form.kind, form.parent)
    http.empty(204)
  })
}
