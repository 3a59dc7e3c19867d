// What the broker keeps for each student.
part of broker

// A request's slices, one after another. Each one's first sweep leaves the remainder `phase` when
// it's divided by the request's number of sweeps.
data Series { request: Request, phase: Size }

fn Series.starting_at(request: Request, first_sweep: Size) -> Series {
  Series { request, phase: first_sweep % request.sweeps }
}

type Student {
  series: Series,
  restarted_at: Size = 0,  // how many of this tuning's sweeps came before the latest Restart
  outbox: Outbox = Outbox.new(),
  is_stalled: Bool = false,  // Nothing can be sent until the student reads, or finishes a frame.
}

fn Student.has_room(self) -> Bool { @outbox.has_room_for(@series.request) }

spec fn Student.has_one_more_slice(self, before: Student) -> Bool {
  @series == before.series
    and @outbox.slices_owed() == before.outbox.slices_owed() + 1
    and (@outbox.missed == before.outbox.missed or not before.has_room())
    and @outbox.messages.last() is some(:slice(slice))
    and slice.request == @series.request
}

spec fn Student.is_told(self, tuning: Tuning?) -> Bool {
  @outbox.messages.last() is some(:status(status))
    and status.request == @series.request
    and status.tuning == tuning
}

fn Student.tell_status(edit self, tuning: Tuning?) {
  claim @series == old @series and @restarted_at == old @restarted_at and @is_told(tuning)
  claim @outbox.slices_owed() == (old @outbox).slices_owed()

  @outbox.add(:status(Status { request: @series.request, tuning }))
}
