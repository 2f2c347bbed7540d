// Chooses what an arrangement is built with: its cut, and then its iris's setting.
import ./arrangement { Arrangement }
import ./iris
import ./optics { Layout }
import ./request { Request }
import ./spacers { Cut, best_cut, has_no_cut_within }
import ./surd { Positive }

pub data Choices {
  spacers: SpacerChoice?,  // This is none without --step.
  iris: IrisChoice?,       // This is none without --iris, or if --step finds no cut.
}

pub data SpacerChoice {
  cut: Cut?,  // This is none if no spacers form a usable image.
  has_limit: Bool,
}

pub type IrisChoice = set_to(Positive) | no_setting

// Whether these are true of this arrangement, with the user's own light, error and limits.
pub spec fn Choices.are_true(self, planned: Arrangement, request: Request) -> Bool {
  opaque

  // The iris is set for the chosen cut, or for the exact gaps without --step.
  cutting =
    request.cutting else return @spacers is none and is_set_for(@iris, planned.layout, request)
  chosen = @spacers else return false
  is_built = match chosen.cut {
    some(cut) => cut.is_true(planned, request.beam, request.error, cutting)
      and is_set_for(@iris, cut.layout, request)
    none => @iris is none
  }

  // A limit is missed only if no cut nearby is within tolerance.
  is_built
    and chosen.has_limit == cutting.has_limit()
    and (not chosen.has_limit
      or chosen.cut?.is_within == true
      or has_no_cut_within(planned, request.beam, request.error, cutting))
}

// A setting that's given will do, and there's said to be none only if that's so.
spec fn is_set_for(choice: IrisChoice?, layout: Layout, request: Request) -> Bool {
  click = request.iris else return choice is none
  match choice {
    some(:set_to(setting)) => iris.will_do(setting, layout, request.beam.field, click)
    some(:no_setting) => every width: Positive {
      not iris.will_do(width, layout, request.beam.field, click)
    }
    none => false
  }
}

pub fn choose(planned: Arrangement, request: Request) -> Choices {
  claim result.are_true(planned, request)

  cutting = request.cutting
    else return Choices { spacers: none, iris: choose_iris(planned.layout, request) }
  cut = best_cut(planned, request.beam, request.error, cutting)
  setting = if cut is some(best) { choose_iris(best.layout, request) } else { none }
  Choices { spacers: SpacerChoice { cut, has_limit: cutting.has_limit() }, iris: setting }
}

fn choose_iris(layout: Layout, request: Request) -> IrisChoice? {
  claim is_set_for(result, layout, request)

  click = try request.iris
  setting = iris.setting_for(layout, request.beam.field, click) else return :no_setting
  :set_to(setting)
}
