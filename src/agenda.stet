// The events that a simulation has still to come, and the order in which they happen.
import ./protocol { Command, SiteId }
import ./site { Packet }

pub type Event =
  | arrival(SiteId)  // A random client comes with a command.
  | tick(SiteId)     // A site's heartbeat is due.
  | delivery(Packet)
  | abandon(Command)  // Its client has waited as long as it will.

// Each moment goes through these stages in order. Within a stage, events happen in the order that
// they were added.
pub type Stage =
  | replaying   // Recorded commands are submitted. The agenda doesn't hold those.
  | abandoning  // This comes before acting, or a command could get a slot as its time runs out.
  | acting

table stage_of(event: Event) -> Stage {
  :abandon(_)                             => :abandoning
  :arrival(_) or :tick(_) or :delivery(_) => :acting
}

pub data Appointment { at: Duration, order: Size, event: Event }

pub type Agenda { pub readonly appointments: Heap<Appointment> = Heap(), added: Size = 0 }

pub fn Agenda.new() -> Agenda { Agenda {} }

pub fn Agenda.add(edit self, at: Duration, take event: Event) {
  @appointments.push(Appointment { at, order: @added, event }, is_sooner)
  @added += 1
}

pub fn Agenda.take_next(edit self) -> Appointment {
  @appointments.pop(is_sooner) else panic("every site always has a tick to come")
}

// True if some event comes before that stage of that moment.
pub fn Agenda.has_event_before(self, at: Duration, stage: Stage) -> Bool {
  @appointments.peek() is some(next) and (next.at, Int(stage_of(next.event))) < (at, Int(stage))
}

fn is_sooner(a: Appointment, b: Appointment) -> Bool {
  (a.at, Int(stage_of(a.event)), a.order) < (b.at, Int(stage_of(b.event)), b.order)
}
