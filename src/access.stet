// Who may see and do what. `user` is always the signed-in member's id.
part of state

// A camp that the user has no part in gets 404, as if it didn't exist.
fn as_member(user: Str, take found: Camp?) -> Camp {
  camp = error.found(found)
  if camp.instructor != user and not camp.sheets.any(sheet => sheet.is_mapped_by(user)) {
    fail error.not_found()
  }

  camp
}

fn as_instructor(user: Str, take found: Camp?) -> Camp {
  camp = as_member(user, found)
  if camp.instructor != user {
    fail error.forbidden("only the instructor may do that", code: "not_instructor")
  }

  camp
}

pub fn State.camp_for(self, user: Str, camp_id: Str) -> Camp {
  as_member(user, @find_camp(camp_id))
}

pub fn State.taught_camp(self, user: Str, camp_id: Str) -> Camp {
  as_instructor(user, @find_camp(camp_id))
}

pub fn State.taught_camp_of(self, user: Str, sheet_id: Str) -> Camp {
  as_instructor(user, @camp_of(sheet_id))
}

pub fn State.legend_for(self, user: Str, camp_id: Str) -> Legend {
  @legend_of(@camp_for(user, camp_id).id)
}

pub fn State.legend_for_sheet(self, user: Str, sheet_id: Str) -> Legend {
  @legend_of(as_member(user, @camp_of(sheet_id)).id)
}

// One page of the camps that the user takes part in.
pub fn State.camps_for(self, user: Str, cursor: Str) -> store.Page<Camp> {
  @camps.all_with_key(it => it.member, user).page<Camp>(cursor, 50, (_, camp) => camp)
}

fn not_your_sheet() -> error.Error {
  error.forbidden("that sheet is another pair's", code: "not_your_sheet")
}

pub fn may_read_draft(user: Str, camp: Camp, sheet: Sheet) -> Bool {
  camp.instructor == user or sheet.is_mapped_by(user)
}

pub fn State.work_for(self, user: Str, sheet_id: Str) -> Work {
  // A whole draft goes only to its own students and their instructor.
  claim if succeeds {
    result.sheet.id == sheet_id
      and @camp_of(sheet_id) is some(camp)
      and camp.sheets.has(result.sheet)
      and (camp.instructor == user or any student in result.sheet.pair { student.id == user })
  }

  camp = as_member(user, @camp_of(sheet_id))
  sheet = camp.sheet(sheet_id)
  if not may_read_draft(user, camp, sheet) { fail not_your_sheet() }
  @work_on(sheet)
}

// Like `work_for`, but it refuses the instructor too.
pub fn State.own_work(self, user: Str, sheet_id: Str) -> Work {
  work = @work_for(user, sheet_id)
  if not work.sheet.is_mapped_by(user) { fail not_your_sheet() }
  work
}

// The user needs the right to read `sheet_id`, and gets only the shared edge of `neighbor_id`.
pub fn State.seam_for(self, user: Str, sheet_id: Str, neighbor_id: Str) -> Seam {
  own = @work_for(user, sheet_id)
  camp = as_member(user, @camp_of(sheet_id))
  @seam_between(own, @work_on(camp.sheet(neighbor_id)), camp.limit, @legend_of(camp.id))
}

pub fn State.taught_seam(self, user: Str, sheet_id: Str, neighbor_id: Str) -> Seam {
  _ = @taught_camp_of(user, sheet_id)
  @seam_for(user, sheet_id, neighbor_id)
}

fn State.published_work(self, user: Str, camp: Camp) -> List<Work> {
  // Students get nothing before the release, and nobody gets an unpublished sheet.
  claim succeeds == (camp.is_released or camp.instructor == user)
  claim if succeeds {
    every work in result { work.sheet.is_published and camp.sheets.has(work.sheet) }
  }

  // No published sheet is left out, and each has its saved drawing.
  claim if succeeds {
    every work in result { @is_current(work) }
  }

  claim if succeeds {
    every sheet in camp.sheets {
      if sheet.is_published {
        any work in result { work.sheet == sheet }
      }
    }
  }

  if not camp.is_released and camp.instructor != user {
    fail error.forbidden("the class map hasn't been released", code: "not_released")
  }

  camp.sheets.filter(sheet => sheet.is_published).map(sheet => @work_on(sheet))
}

pub fn State.map_for(self, user: Str, camp_id: Str) -> ClassMap {
  // Published neighbors differ only where the map marks a dispute, whichever version saved them.
  claim if succeeds and @camps.row(camp_id) is some(camp) {
    every first in camp.sheets {
      every second in camp.sheets {
        if first.is_published and second.is_published {
          @shows_differences(result, first, second, @saved_legend(camp_id))
        }
      }
    }
  }

  // In a camp with a legend, each area is one of its units.
  claim if succeeds
      and @has_listed_words()
      and @has_whole_sheets()
      and not @saved_legend(camp_id).units.is_empty() {
    result.has_only_listed_areas()
  }

  camp = @camp_for(user, camp_id)
  works = @published_work(user, camp)
  legend = @legend_of(camp.id)
  @check_no_old_edges(works.map(work => work.sheet), legend)
  seams = @seams_among(works, camp.limit, legend)
  map = ClassMap(camp.name, works, seams, legend)
  prove every one in works {
    every other in works {
      if @meets_next(one.sheet, other.sheet, legend) {
        @shows_differences(map, one.sheet, other.sheet, legend)
      }
    }
  }

  map
}
