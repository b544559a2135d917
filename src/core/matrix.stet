// What can be tested, and what has to be. Factors and values go by their positions here.
import bitset { BitSet }

pub type Hours = Decimal(2)

// The value of each factor, in the order of the factors.
pub type Configuration = List<Size>

// One value of one factor, such as a capacity of 4TB.
pub data Setting { factor: Size, value: Size }

pub fn Setting.is_in(self, configuration: [Size]) -> Bool {
  @factor < configuration.size and configuration[@factor] == @value
}

// The first setting has the earlier factor.
pub data Pair { first: Setting, second: Setting }

pub fn Pair.is_in(self, configuration: [Size]) -> Bool {
  @first.is_in(configuration) and @second.is_in(configuration)
}

// Holds when the factor has any of these values.
pub data Condition { factor: Size, values: BitSet }

pub fn Condition.holds(self, configuration: [Size]) -> Bool {
  @factor < configuration.size and @values.has(configuration[@factor])
}

// Matches when all of its conditions hold, so one with none matches everything.
pub data Pattern { conditions: List<Condition> = [] }

pub fn Pattern.matches(self, configuration: [Size]) -> Bool {
  @conditions.all(condition => condition.holds(configuration))
}

pub data Matrix {
  value_hours: List<List<Hours>>,  // For each factor, the hours that each of its values adds.
  base_hours: Hours,
  forbidden: List<Pattern>,
  groups: List<List<Size>>,  // Two factors' pairs are required if some group has them both.
}

pub fn Matrix.factor_count(self) -> Size { @value_hours.size }

pub fn Matrix.value_count(self, factor: Size) -> Size { @value_hours[factor].size }

pub fn Matrix.forbids(self, configuration: [Size]) -> Bool {
  @forbidden.any(pattern => pattern.matches(configuration))
}

// Whether it gives every factor one of its values, and has no forbidden combination.
pub spec fn Matrix.allows(self, configuration: [Size]) -> Bool {
  configuration.size == @value_hours.size
    and (every factor in 0..configuration.size {
      configuration[factor] < @value_hours[factor].size
    })
    and every pattern in @forbidden { escapes(configuration, pattern) }
}

pub spec fn escapes(configuration: [Size], pattern: Pattern) -> Bool {
  any condition in pattern.conditions { misses(configuration, condition) }
}

pub spec fn avoids(configuration: [Size], unavailable: [Condition]) -> Bool {
  every condition in unavailable { misses(configuration, condition) }
}

pub spec fn misses(configuration: [Size], condition: Condition) -> Bool {
  condition.factor >= configuration.size
    or not condition.values.has(configuration[condition.factor])
}

pub spec fn meets(setting: Setting, condition: Condition) -> Bool {
  setting.factor == condition.factor and condition.values.has(setting.value)
}

pub spec fn Matrix.has(self, setting: Setting) -> Bool {
  setting.factor < @value_hours.size and setting.value < @value_hours[setting.factor].size
}

pub spec fn Matrix.requires(self, pair: Pair) -> Bool {
  @has(pair.first)
    and @has(pair.second)
    and pair.first.factor < pair.second.factor
    and any group in @groups {
      group.has(pair.first.factor) and group.has(pair.second.factor)
    }
}

pub fn Matrix.settings(self) -> List<Setting> {
  claim every setting: Setting { result.has(setting) == @has(setting) }
  claim result.all_distinct(setting => setting)

  var settings = List<Setting>()
  for factor, values in @value_hours {
    for value in 0..values.size {
      invariant every setting: Setting {
        settings.has(setting)
          == (@has(setting) and (setting.factor, setting.value) < (factor, value))
      }

      settings.push(Setting { factor, value })
    }
  }

  settings
}

pub fn Matrix.required_pairs(self) -> List<Pair> {
  claim every pair: Pair { result.has(pair) == @requires(pair) }
  claim result.all_distinct(pair => pair)

  settings = @settings()
  var pairs = List<Pair>()
  for i, first in settings {
    for j, second in settings {
      invariant every pair: Pair {
        pairs.has(pair)
          == (@requires(pair)
            and (settings[..i].has(pair.first)
              or (pair.first == first and settings[..j].has(pair.second))))
      }

      if first.factor < second.factor
          and @groups.any(group => group.has(first.factor) and group.has(second.factor)) {
        pairs.push(Pair { first, second })
      }
    }
  }

  pairs
}

// The bench hours that one test of this configuration takes.
pub fn Matrix.hours(self, configuration: [Size]) -> Hours {
  proved require @allows(configuration)
  claim result.units == @hundredths(configuration)

  var hours = @base_hours
  for factor, value in configuration { hours += @value_hours[factor][value] }
  hours
}

// The same in hundredths of an hour: the base, and what each of the values adds.
pub spec fn Matrix.hundredths(self, configuration: [Size]) -> Int {
  @base_hours.units + range_list(0, configuration.size).sum(factor => @added(factor, configuration))
}

pub spec fn Matrix.added(self, factor: Int, configuration: [Size]) -> Int {
  values = @value_hours.get(factor) else return 0
  value = configuration.get(factor) else return 0
  hours = values.get(value) else return 0
  hours.units
}

pub proof fn each_counts_once(pairs: [Pair]) {
  require pairs.all_distinct(pair => pair)
  claim every pair: Pair { pairs.count_of(pair) == Int(pairs.has(pair)) }
}
