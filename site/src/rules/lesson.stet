// A hint as it's shown: a page for each kind of failure, and only then the placement that's left.
import ./deduction { Deduction, Failure }
import ./fall { Fall }
import ./flaw { Flaw }

// The kinds of failure, from the plainest to the subtlest.
pub type Topic = no_room | buried | clash | too_much | too_little | crowding

pub table topic_of(flaw: Flaw) -> Topic {
  :leaves_map or :hits_shed(_) => :no_room
  :stands_on(_)                => :buried
  :clashes(_)                  => :clash
  :overloads(_)                => :too_much
  :starves(_, _)               => :too_little
  :crowds_out(_)               => :crowding
}

// The page after the last topic is the conclusion.
pub type Lesson {
  pub readonly deduction: Deduction,
  pub readonly topics: List<Topic>,
  pub readonly page: Int,
}
  claim 0 <= @page <= @topics.size
  // Every failure is on one of the pages before the conclusion.
  claim every failure in @deduction.failures { @topics.has(topic_of(failure.flaw)) }
  // No page is empty, and none comes twice.
  claim every topic in @topics { @deduction.failures.any(it => topic_of(it.flaw) == topic) }
  claim every later in 0..@topics.size {
    every earlier in 0..later { @topics[earlier] != @topics[later] }
  }

pub fn Lesson.new(deduction: Deduction) -> Lesson {
  claim result.page == 0 and result.deduction == deduction

  topics = Topic.all.filter(topic => deduction.failures.any(it => topic_of(it.flaw) == topic))
  Lesson { deduction, topics, page: 0 }
}

// Returns none on the last page.
pub fn Lesson.topic(self) -> Topic? { @topics.get(@page) }

pub fn Lesson.is_concluded(self) -> Bool {
  claim result
    == (every failure in @deduction.failures { @topics[..@page].has(topic_of(failure.flaw)) })

  @page == @topics.size
}

// The only way to the conclusion is a page at a time.
pub fn Lesson.go_on(edit self) {
  claim identical(self, Lesson { ..old self, page: min(old @page + 1, @topics.size) })

  if not @is_concluded() { @page += 1 }
}

pub fn Lesson.go_back(edit self) {
  claim identical(self, Lesson { ..old self, page: max(old @page - 1, 0) })

  if @page > 0 { @page -= 1 }
}

// The placements that this page rules out.
pub fn Lesson.failing(self) -> List<Failure> {
  claim every failure in @deduction.failures {
    result.has(failure) == (@topics.get(@page) == some(topic_of(failure.flaw)))
  }

  @deduction.failures.filter(failure => @topic() == some(topic_of(failure.flaw)))
}

// The placements that neither this page nor an earlier one has ruled out, in no telling order.
pub fn Lesson.surviving(self) -> List<Fall> {
  spec shown = @topics[..min(@page + 1, @topics.size)]
  claim every fall: Fall {
    result.has(fall)
      == (fall == @deduction.fall
        or @deduction.failures.any(it => it.fall == fall and not shown.has(topic_of(it.flaw))))
  }

  later = @topics[min(@page + 1, @topics.size)..]
  falls = @deduction.failures.filter(it => later.has(topic_of(it.flaw))).map(it => it.fall)
  (falls + [@deduction.fall]).sorted_by(
    fall => (fall.base.row, fall.base.column, Int(fall.heading))
  )
}
