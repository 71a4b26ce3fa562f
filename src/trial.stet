// The rehearsal of one link's failure and return, and the figures that are read from it. It goes a
// step at a time, since a run can take too long for the screen to wait.
import ./network { Id, Link }
import ./probe { Trace }
import ./rehearsal { Rehearsal }

pub data Figures {
  cut: List<Id>,
  detours: Size,
  lost: Size,
  // This is none if the restoring didn't settle.
  stuck: List<Id>?,
}

// A link is untried if the start didn't settle.
pub type Outcome = untried | repeating | undecided | settled(Figures)

// The figures that are read once the failure has settled, before the link is restored.
data Damage { cut: List<Id>, detours: Size, lost: Size }

// What a trial's run is following. A trial of no failure has only the start.
type Stage = starting | failing(Link) | restoring(Damage) | over(Outcome)

pub type Trial {
  pub readonly rehearsal: Rehearsal,
  stage: Stage,
  // Where each network's traffic went once the failure had settled, if it has.
  pub readonly paths: List<Trace>? = none,
}

pub fn Trial.of_start(take rehearsal: Rehearsal) -> Trial { Trial { rehearsal, stage: :starting } }

// `start` has been run to its verdict.
pub fn Trial.of_link(take start: Rehearsal, link: Link) -> Trial {
  if start.act.run.verdict is not :settled {
    return Trial { rehearsal: start, stage: :over(:untried) }
  }

  var rehearsal = start
  rehearsal.apply(:fail_link(link.0, link.1))
  Trial { rehearsal, stage: :failing(link) }
}

pub fn Trial.is_over(self) -> Bool { @stage is :over(_) }

pub fn Trial.outcome(self) -> Outcome? {
  :over(outcome) = @stage else return none
  outcome
}

// Takes one step, or notes a verdict and moves on to the next stage.
pub fn Trial.advance(edit self) {
  verdict = @rehearsal.act.run.verdict
  if verdict is :running { return @rehearsal.step() }
  is_settled = verdict is :settled

  match copy @stage {
    :starting | :failing(_) if not is_settled => {
      @stage = :over(if verdict is :undecided { :undecided } else { :repeating })
    }
    :starting => {
      @paths = @rehearsal.traces
      @stage = :over(:settled(Figures { cut: cut(@rehearsal), detours: 0, lost: 0, stuck: [] }))
    }
    :failing((id, other)) => {
      @paths = @rehearsal.traces
      @stage = :restoring(Damage.of(@rehearsal))
      @rehearsal.apply(:restore_link(id, other))
    }
    :restoring(damage) => {
      @stage = :over(:settled(Figures {
        cut: damage.cut,
        detours: damage.detours,
        lost: damage.lost,
        stuck: if is_settled { stuck(@rehearsal) } else { none },
      }))
    }
    :over(_) => {}
  }
}

fn ids(rehearsal: Rehearsal) -> List<Id> { List.filled_by(rehearsal.traces.size, id => Id(id)) }

fn Damage.of(rehearsal: Rehearsal) -> Damage {
  losses = ids(rehearsal).map(id => rehearsal.losses(id))
  Damage {
    cut: cut(rehearsal),
    detours: ids(rehearsal).count(id => rehearsal.fate(id) is :detour),
    lost: losses.sum(each => each.looped + each.dropped),
  }
}

fn cut(rehearsal: Rehearsal) -> List<Id> {
  claim every id, router in rehearsal.act.run.world.routers {
    result.has(id) == (router.best_route() is none)
  }

  ids(rehearsal).filter(id => rehearsal.act.run.world.routers[id].route() is none)
}

fn stuck(rehearsal: Rehearsal) -> List<Id> {
  claim every id, trace in rehearsal.traces {
    result.has(id)
      == (rehearsal.act.usual is :paths(usual)
        and usual[id].ending == :arrives
        and usual[id].hops != trace.hops)
  }

  ids(rehearsal).filter(id => {
    rehearsal.usual_hops(id) is some(usual) and usual != rehearsal.traces[id].hops
  })
}
