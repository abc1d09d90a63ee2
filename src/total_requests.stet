// What the two routes for totals both ask of a request.
import error
import server/http { Request }
import ./cell { Entry }
import ./place { Scope }
import ./queries

pub type Target = Int where it >= 0

// Fails unless a request names one total, and in its body alone.
pub fn check_naming(request: Request, total: Scope) {
  queries.refuse_after_body(request)
  error.check(not total.is_one_cell(), "that's a cell, so use PUT /cell", code: "not_a_total")
}

pub fn check_has_cells(beneath: [Entry]) {
  if beneath.is_empty() {
    fail error.conflict("the grid has no cells yet", code: "empty_grid")
  }
}
