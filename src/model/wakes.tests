// The model's wakes. Their world is small, so that rules often match and tie.
import ./layouts { Layout }
import ./values { Value }

// The first three are always true or false, and the last two can hold a value of any kind.
pub type Field = lid | power | dock | charge | mode
pub type Source = alarm | usb

// With `has_nulls`, the fields that the wake lacks are written as nulls.
pub data ModelWake {
  source: Source,
  lid: Bool? = none,
  power: Bool? = none,
  dock: Bool? = none,
  charge: Value? = none,
  mode: Value? = none,
  has_nulls: Bool = false,
  layout: Layout = Layout {},
}

pub fn truth(is_true: Bool) -> Value {
  if is_true { :yes } else { :no }
}

pub fn ModelWake.reading(self, field: Field) -> Value? {
  match field {
    :lid => @lid.map(truth)
    :power => @power.map(truth)
    :dock => @dock.map(truth)
    :charge => @charge
    :mode => @mode
  }
}

pub fn ModelWake.written(self) -> Text {
  var line = "0:00 {@source.name}"
  for field in Field.all {
    if @reading(field) is some(value) {
      line.add(" {field.name}={value.in_trace()}")
    } else if @has_nulls {
      line.add(" {field.name}=null")
    }
  }

  line
}
