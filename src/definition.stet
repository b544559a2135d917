// A matrix as a quality lead writes it, with a name for everything. This module turns those names
// into the core's positions, and refuses one that doesn't exist, since a misspelled rule would
// otherwise match nothing.
import bitset { BitSet }
import error
import json { Json }
import ./core/drafts { Draft }
import ./core/evidence { Rule }
import ./core/matrix { Condition, Configuration, Hours, Matrix, Pair, Pattern, Setting }
import ./spelling
import ./terms

// This allows about 43,000 pairs.
const max_values = 300

pub type Name = Text
  where 1 <= it.size <= 64 and it.bytes.all(byte => byte >= ' '),
    "must have 1 to 64 bytes, and no control characters"

pub type StatedHours = Hours where 0 <= it <= 100_000

// A factor's values, each with the bench hours that it adds to a test.
pub type Values = Map<Name, StatedHours> where 1 <= it.size <= 64
pub type Factors = Map<Name, Values> where 2 <= it.size <= 20

// One value for each of some factors, as in a configuration or a pair.
pub type Settings = Map<Name, Name>

// Some values of some factors. A configuration matches if it has one of the values for each.
pub type Selection = Map<Name, ValueNames>
pub type ValueNames = List<Name> where 1 <= it.size <= 64

pub type Combination = Selection where not it.is_empty(), "must name a factor"
pub type Combinations = List<Combination> where it.size <= 500

// Factors that all have to be paired with each other.
pub type Group = List<Name>
  where 2 <= it.size <= 20 and Set.of(it).size == it.size, "must name 2 to 20 different factors"

pub type Groups = List<Group> where 1 <= it.size <= 200

pub type FactorNames = List<Name> where it.size <= 20
pub data NamedRule { when: Selection = Map(), narrowed_by: FactorNames = [] }
pub type NamedRules = List<NamedRule> where it.size <= 50

pub data Definition {
  name: Name,
  factors: Factors,
  base_hours: StatedHours,
  forbidden: Combinations = [],
  required: Groups? = none,  // Without this, every two factors are paired.
  change_kinds: ChangeKinds,
}

pub type ChangeKinds = Map<Name, NamedRules> where 1 <= it.size <= 100

pub Definition is Json

// Fails with 400, and the field that's at fault, unless plans can be made from it.
pub fn Definition.validate(self) {
  claim succeeds == terms.is_sound(self)

  value_count = @factors.values().sum(values => values.size)
  if value_count > max_values {
    fail invalid("factors", "may have {max_values} values in all")
  }

  _ = @matrix()
  for kind, _ in @change_kinds { _ = @rules(kind, "change_kinds") }
}

pub fn Definition.matrix(self) -> Matrix {
  claim succeeds == terms.has_sound_lists(self)
  claim if succeeds { spelling.is_matrix(self, result) }

  var forbidden = List<Pattern>(), groups = List<List<Size>>()
  for at, combination in @forbidden {
    forbidden.push(Pattern { conditions: @conditions(combination, "forbidden[{at}]") })
  }

  if @required is some(required) {
    for at, group in required { groups.push(@positions(group, "required[{at}]")) }
  } else {
    groups.push(List.filled_by(@factors.size, factor => Size(factor)))
  }

  value_hours = @factors.map((_, values) => values.map((_, hours) => Hours.units(hours.units)))
  Matrix { value_hours, base_hours: @base_hours, forbidden, groups }
}

// Here and below, `field` is the part of the request to blame for an unknown name.
pub fn Definition.rules(self, kind: Name, field: Str) -> List<Rule> {
  claim succeeds == terms.has_sound_kind(self, kind)
  claim if succeeds { spelling.is_kind(self, kind, result) }

  named_rules =
    @change_kinds.get(kind) else fail invalid(field, "isn't a kind of change in this matrix")

  var rules = List<Rule>()
  for at, rule in named_rules {
    path = "change_kinds.{kind}[{at}]"
    rules.push(Rule {
      when: Pattern { conditions: @conditions(rule.when, "{path}.when") },
      narrowed_by: @positions(rule.narrowed_by, "{path}.narrowed_by"),
    })
  }

  rules
}

pub fn Definition.conditions(self, selection: Selection, field: Str) -> List<Condition> {
  claim succeeds == terms.has_values(self, selection)
  claim if succeeds { spelling.is_selection(self, selection, result) }

  selection.map((factor_name, value_names) => {
    path = "{field}.{factor_name}"
    factor = @factor(factor_name, path)
    values = value_names.map(name => {
      @value(factor, name) else fail invalid(path, "names a value that this factor doesn't have")
    })

    Condition { factor, values: BitSet.of(values) }
  })
}

// Returns none unless the settings give each factor one of its values, and name no other factor.
pub fn Definition.configuration(self, settings: Settings) -> Configuration? {
  claim if result is some(configuration) {
    spelling.is_configuration(self, settings, configuration)
  }

  claim (result is not none) == terms.is_configuration(self, settings)

  proof spelling.sizes_agree(self, settings)
  if settings.size != @factors.size { return none }

  var configuration = List<Size>()
  for factor in 0..@factors.size {
    name = try settings.get(@factors.key_at(factor))
    configuration.push(try @value(factor, name))
  }

  configuration
}

// What this revision has of settings from any revision. A factor is left free if they lack it, or
// give it a value that it doesn't have.
pub fn Definition.draft(self, settings: Settings) -> Draft {
  claim spelling.is_draft(self, settings, result)

  List.filled_by(@factors.size, factor => @value(factor, try settings.get(@factors.key_at(factor))))
}

pub fn Definition.name_configuration(self, configuration: Configuration) -> Settings {
  claim if configuration.size == @factors.size {
    spelling.is_configuration(self, result, configuration)
  }

  @names(List.filled_by(configuration.size, factor => Setting {
    factor,
    value: configuration[factor],
  }))
}

pub fn Definition.name_pair(self, pair: Pair) -> Settings {
  claim if pair.first.factor < pair.second.factor { spelling.is_pair(self, result, pair) }

  @names([pair.first, pair.second])
}

fn Definition.names(self, settings: [Setting]) -> Settings {
  claim if settings.all_distinct(setting => setting.factor) {
    every setting in settings { spelling.sets(self, result, setting.factor, setting.value) }
  }

  claim every name, _ in result {
    any setting in settings { spelling.is_factor(self, name, setting.factor) }
  }

  proof spelling.names_differ(@factors)
  var names = Map<Name, Name>()
  for setting in settings {
    names[@factors.key_at(setting.factor)] = @factors.value_at(setting.factor).key_at(setting.value)
  }

  names
}

fn Definition.positions(self, factor_names: [Name], field: Str) -> List<Size> {
  claim succeeds == terms.has_factors(self, factor_names)
  claim if succeeds { spelling.are_factors(self, factor_names, result) }

  factor_names.map(name => @factor(name, field))
}

fn Definition.factor(self, name: Name, field: Str) -> Size {
  @factors.position(name) else fail invalid(field, "names a factor that this matrix doesn't have")
}

fn Definition.value(self, factor: Size, name: Name) -> Size? {
  Size(try @factors.value_at(factor).position(name))
}

pub fn invalid(field: Str, take why: error.Sentence) -> error.Error {
  error.with_field(error.bad_request(why), field)
}
