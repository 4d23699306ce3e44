// Chooses what a look at the job leads to. It changes nothing: `decide` records the choice, and
// acts on it.
part of supervisor

// `in_effect` is the action that's about to be taken or is under way. It outranks any weaker rule
// that has just come due.
data Choice { order: Order, in_effect: Action, uses_a_retry: Bool = false }

// Returns why the run has to end, if it does, given the strongest rule that's due. A signal comes
// before any rule, and a stop that's under way before a new one.
fn Supervisor.reason_to_stop(self, look: Look, strongest: Rule?) -> Outcome? {
  if look.interrupt is some(signal) { return :interrupted(signal) }
  if @stopping_for is not none { return @stopping_for }
  if strongest is some(rule) and rule.action is :stop { :stopped(rule) } else { none }
}

// `strongest` is the strongest action that's `due`, and `reason` is any reason to stop.
fn Supervisor.choose(self, look: Look, due: [Rule], strongest: Action, reason: Outcome?) -> Choice {
  if look.ended is some(end) and @job is :running and look.interrupt is none {
    return @choose_after_own_end(end, due, strongest)
  }

  in_effect: Action = if reason is not none {
    :stop
  } else if @job is :running {
    strongest
  } else {
    :restart
  }

  if look.ended is not none {
    return Choice {
      order: if reason is some(why) { :finish(why) } else { :start_again },
      in_effect,
    }
  }

  order: Order = match @job {
    :running => order_for(in_effect)
    :quitting(since) if look.now.running - since >= @grace => :kill
    :quitting(_) | :killed => :wait
  }

  Choice { order, in_effect }
}

table order_for(action: Action) -> Order {
  :carry_on         => :wait
  :refresh          => :refresh
  :restart or :stop => :ask_to_quit
}

// Nothing more can be done to a job that has ended by itself, but to give a failed one another try.
// A restart gives it one, since the job resumes before a look, and may fail at once because of the
// sleep. Otherwise a retry does, which ranks as a restart. A stop rules out both.
fn Supervisor.choose_after_own_end(self, end: JobEnd, due: [Rule], strongest: Action) -> Choice {
  finish = Order.finish(:ended(end))
  is_restart_due = due.any(rule => rule.action is :restart)
  has_another_try = end != :exited(0) and (is_restart_due or @retries_used < @retries_allowed)

  if not has_another_try { return Choice { order: finish, in_effect: :carry_on } }
  if strongest is :stop { return Choice { order: finish, in_effect: :stop } }
  Choice { order: :start_again, in_effect: :restart, uses_a_retry: not is_restart_due }
}
