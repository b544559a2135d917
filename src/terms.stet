// The words that the rules are stated in, for the claims about a report. They speak only of the
// names that people write and read, and call nothing of the program's.
import ./definition { Definition, Selection, Settings }

// Whether each of the settings is one of the matrix's values for that factor.
pub spec fn offers(definition: Definition, settings: Settings) -> Bool {
  every factor, value in settings {
    definition.factors.get(factor) is some(values) and values.has(value)
  }
}

pub spec fn is_configuration(definition: Definition, settings: Settings) -> Bool {
  offers(definition, settings) and every factor, _ in definition.factors { settings.has(factor) }
}

pub spec fn matches(settings: Settings, selection: Selection) -> Bool {
  every factor, values in selection { settings.get(factor) is some(value) and values.has(value) }
}

pub spec fn forbids(definition: Definition, settings: Settings) -> Bool {
  any combination in definition.forbidden { matches(settings, combination) }
}

pub spec fn allows(definition: Definition, settings: Settings) -> Bool {
  is_configuration(definition, settings) and not forbids(definition, settings)
}
