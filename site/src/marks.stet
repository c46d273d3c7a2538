// The small pictures that stand for a request, a block or a problem, all over the page.
import icons { Icon }
import ./rules/design { Id, Kind }
import ./rules/findings { Problem }

// The style sheet has a color for each of these numbers.
pub fn hue(request: Id) -> Int { request % 6 }

pub view RequestDot(request: Id) {
  <i class="request-dot" data-hue={hue(request)}></i>
}

pub view KindIcon(kind: Kind) {
  name = match kind {
    :heading => icons.heading
    :flight => icons.plane
    :passenger => icons.user_round
    :seat_map => icons.armchair
    :bags => icons.luggage
    :offer => icons.tag
    :notice => icons.info
    :boarding_pass => icons.ticket
    :button => icons.pointer
  }

  <Icon name={name}/>
}

pub view ProblemIcon(problem: Problem) {
  <Icon name={if problem.is_shift() { icons.move_vertical } else { icons.zap }}/>
}
