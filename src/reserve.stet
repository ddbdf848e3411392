// The screens that the operator puts first.
import addr { Addr }
import ./bucket { Rate, ShareRate }
import ./wire { Name }

pub const max_reserves = 32

// An IPv4 address is always kept as one, so that its two spellings are equal.
pub type Reserve { pub readonly name: Name, pub readonly host: Addr, pub readonly rate: ShareRate }
  claim @host == @host.unmapped()

pub fn Reserve.new(take name: Name, host: Addr, rate: ShareRate) -> Reserve {
  Reserve { name, host: host.unmapped(), rate }
}

pub fn Reserve.covers(self, name: Str, host: Addr) -> Bool {
  @host == host.unmapped() and @name == name
}

pub type Reserves = List<Reserve> where it.size <= max_reserves

pub type ReserveError =
  | bad_form(Text)
  | bad_name(Text)
  | bad_address(Text)
  | bad_rate(Text)
  | repeated(Text)
  | too_many
  | over_capacity(total: Int, capacity: Rate)

pub ReserveError is Shown {
  fn text(self) -> LogLine {
    match self {
      :bad_form(given) => "--reserve {given} has to be NAME@ADDRESS=RATE"
      :bad_name(given) => "--reserve {given} needs a name of 1 to 32 letters, digits or dashes"
      :bad_address(given) => "--reserve {given} needs an IPv4 or IPv6 address, without brackets"
      :bad_rate(given) => "--reserve {given} needs a whole number from 1 to --capacity as its rate"
      :repeated(given) => "--reserve {given} has the same name and address as an earlier one"
      :too_many => "--reserve can be given at most {max_reserves} times"
      :over_capacity(total, capacity) =>
        "the rates of --reserve add up to {total}, which is more than --capacity {capacity}"
    }
  }
}

// Reads a reserve such as "umpire@10.0.0.7=80".
fn parse(text: Str) -> Reserve {
  (name, some(rest)) = text.cut('@') else fail ReserveError.bad_form(text)
  (address, some(digits)) = rest.cut('=') else fail ReserveError.bad_form(text)
  Reserve(
    Name.of(name) else fail ReserveError.bad_name(text),
    addr.parse(address) else fail ReserveError.bad_address(text),
    parse_rate(digits) else fail ReserveError.bad_rate(text),
  )
}

fn parse_rate(digits: Str) -> ShareRate? { ShareRate.of(try digits.to_u64()) }

pub fn parse_all(texts: [Text], capacity: Rate) -> Reserves {
  if texts.size > max_reserves { fail ReserveError.too_many }

  var reserves = List<Reserve>()
  for text in texts {
    reserve = parse(text)
    if reserves.any(each => each.covers(reserve.name, reserve.host)) {
      fail ReserveError.repeated(text)
    }

    reserves.push(reserve)
  }

  total = reserves.sum(reserve => reserve.rate)
  if total > capacity { fail ReserveError.over_capacity(total, capacity) }
  reserves
}
