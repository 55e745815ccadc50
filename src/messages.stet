// What a script prints or logs.
part of walk

fn Walker.is_announcing(self) -> Bool { @state.is_reachable and not @is_muted }

// Returns what `is_muted` has to be set back to.
fn Walker.mute_if(edit self, is_needed: Bool) -> Bool {
  was_muted = @is_muted
  if is_needed { @is_muted = true }
  was_muted
}

fn is_terminal(stream: Atom) -> Bool { stream is :nothing | :library("sys.stdout" | "sys.stderr") }

// A `sep` or an `end` may have an arrow, or join the arguments into one path. One that isn't known
// is taken for a space.
fn Walker.printed_gap(self, gap: Value) -> Piece {
  is_known = gap.exact_text() is not none or gap.wording.is_slash() or gap.wording.cues.has(:spaces)
  if is_known { @piece(gap) } else { :literal(" ") }
}

fn Walker.print(edit self, call: Invocation) {
  stream = call.arguments.find(none, "file", Value.of(:nothing))
  @hand_over([stream], call)
  if not stream.atoms.all(is_terminal) or not @is_announcing() { return }

  texts = call.arguments.in_order().map(value => @as_text(value, :str, call.site))
  @note_printed(texts, call)
  if @with_spread_list(texts, call) is some(gathered) { @note_printed(gathered, call) }
}

// The same arguments, with those of `*photos` put back together as a list.
fn Walker.with_spread_list(self, texts: [Value], call: Invocation) -> List<Value>? {
  :call(_, passed) = @script.expression(call.site).form else return none
  start = try passed.find_where(argument => argument.passing is :spread)
  end = texts.size - passed[start..].count(argument => argument.passing is :by_position)
  if end - start <= 1 { return none }
  between = Wording.spliced([@printed_gap(call.arguments.keyword("sep"))])
  list = try @as_list(texts[start..end], between)
  texts[..start] + [Value.ordinary(list)] + texts[end..]
}

fn Walker.note_printed(edit self, texts: [Value], call: Invocation) {
  between = @printed_gap(call.arguments.keyword("sep"))
  var pieces = texts.flat_map(text => [@piece(text), between])
  if call.arguments.more is none { _ = pieces.pop() }
  pieces.push(@printed_gap(call.arguments.keyword("end")))
  @note_message(call.site, Wording.spliced(pieces))
}

fn Walker.log(edit self, call: Invocation) {
  if not @is_announcing() { return }
  template = @as_text(call.arguments.at(0), :str, call.site)
  var fillings = call.arguments.after_first()
  var wording = @wording_of(template)
  if not fillings.from(0).is_empty() and not wording.templates.is_empty() {
    // A lone dict fills in the fields that have names.
    if fillings.positional is [only] and only.atoms.any(atom => @is_mapping(atom)) {
      @spread_keywords(edit fillings, copy only)
    }

    wording = Wording.blank()
    @quote_filled(edit wording, template, :percent, fillings, call.site)
  }

  @note_message(call.site, wording)
}

fn Walker.note_message(edit self, site: ExpressionId, wording: Wording) {
  @notes.printed.get_or_insert(@spot(site), Wording.blank()).quote(wording)
  edit route = @notes.message_routes.get_or_insert(@spot(site), @state.route)
  findings.keep_shared(edit route, @state.route)
}
