// The breakers' names, end to end in one text.

// `bounds` has where each name starts, and then where the last one ends.
pub type Names { text: Text = "", bounds: List<Size> = [0], pub readonly longest: Size = 0 }

pub fn Names.new() -> Names { Names {} }

pub fn Names.count(self) -> Size { @bounds.size - 1 }

pub inline fn Names.at(self, breaker: Size) -> Str {
  claim result.bytes == @name_of(breaker)

  @text[@bounds[breaker]..@bounds[breaker + 1]]
}

// The same for claims, which need a value even for a breaker that isn't there.
pub spec fn Names.name_of(self, breaker: Int) -> [u8] {
  start = @bounds.get(breaker) else return []
  end = @bounds.get(breaker + 1) else return []
  if start <= end <= @text.size { @text.bytes[start..end] } else { [] }
}

// Says that this name will soon be printed.
pub inline fn Names.prefetch(self, breaker: Size) { @text.bytes.prefetch(@bounds[breaker]) }

// Gathers distinct names. While they come in ascending order, as they often do, none can be a
// repeat. So `seen` stays empty until one is out of order.
pub type Gatherer { names: Names = Names(), seen: Set<Text> = Set() }

pub fn Gatherer.new() -> Gatherer { Gatherer {} }

pub fn Gatherer.count(self) -> Size { @names.count() }

// Returns false, and adds nothing, if the name is already there.
pub fn Gatherer.add(edit self, name: Str) -> Bool {
  count = @names.count()
  if @seen.is_empty() and count > 0 and name <= @names.at(count - 1) {
    for breaker in 0..count { _ = @seen.add(@names.at(breaker)) }
  }

  if not @seen.is_empty() and not @seen.add(name) { return false }
  @names.text.add(name)
  @names.bounds.push(@names.text.size)
  @names.longest = max(@names.longest, name.size)
  true
}

pub fn Gatherer.finish(take self) -> Names { take @names }
