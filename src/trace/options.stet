// The script's other options.
part of trace

// All that's declared on a parser goes into the terms of its options.
fn Tracer.use_parser(edit self, method: Str, parser: Term, call: Call) -> Term {
  if method is "error" | "exit" { @raise(exit_name) }
  if method.starts_with("add_") or method == "set_defaults" {
    keywords = call.keywords.filter((name, _) => name != "help")
    @extend(parser, @result_of(method, Call { ..call, keywords }))
  }

  if not method.starts_with("parse_") { return parser }
  class = @survey.namespace_at(@spot(call.site)) else return @unknown()
  parsed = @terms.make(:sealed, :python(method), [@result_of(method, call.after(parser))])
  namespace = @create(call.site, :instance(class), parsed)
  for name, atoms in @survey.options(leaves_out_quiet: @mode is :without_quiet) {
    @change(namespace, name, :set(@option(name, atoms, parsed, call.site)))
  }

  if method != "parse_known_args" { return namespace }
  @terms.row([namespace, @create(call.site, :sequence, parsed)])
}

fn Tracer.option(edit self, name: Str, atoms: [Atom], parsed: Term, site: ExpressionId) -> Term {
  given = @terms.make(:computed, :option(name), [parsed])
  if @memory.changed_results.has(:option(name)) { return @create_from(site, given) }
  var value: Term? = none
  for atom in reverse atoms {
    constant = @constant(atom) else return given
    value = @terms.choose(@terms.test(:equal, given, constant), constant, value else constant)
  }

  value else given
}

fn Tracer.asks_for_quiet(self, sought: Term, list: ExpressionId) -> Bool {
  @terms.form(sought) is :text(flag)
    and catalog.is_quiet_option(flag)
    and @survey.atoms(@spot(list)) is [:command_line(_)]
}
