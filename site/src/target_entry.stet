// The spacing and the tolerance that both forms ask for, and what Allow does to them.
import ../../share/stacks { Spacing, Target, Tolerance }
import ./layout { NumberField }

// A tolerance from Allow lasts only until the spacing changes, and the typed one then comes back.
// These vars aren't one record, or Stet wouldn't always put unsent typing back after Back or a
// reload.
pub helper target_entry(first_spacing: Spacing?, first_tolerance: Tolerance?) {
  pub var spacing = first_spacing
  pub var tolerance = first_tolerance
  pub var typed_tolerance = first_tolerance
  pub live target = target_of(@spacing, @tolerance)

  pub fn set_spacing(entered: Spacing?) {
    @spacing = entered
    @tolerance = @typed_tolerance
  }

  pub fn set_tolerance(entered: Tolerance?) {
    @tolerance = entered
    @typed_tolerance = entered
  }

  pub fn allow(looser: Tolerance) { @tolerance = looser }
}

fn target_of(spacing: Spacing?, tolerance: Tolerance?) -> Target? {
  Target { spacing: try spacing, tolerance: try tolerance }
}

pub view TargetFields(entry: target_entry) {
  // A field has to be tied to a var to report text that isn't a number, and can't be tied to a
  // helper's. So these copy the entry's.
  var spacing = entry.spacing
  var tolerance = entry.tolerance

  task follow_entry {
    restart on entry.spacing, entry.tolerance

    @spacing = entry.spacing
    @tolerance = entry.tolerance
  }

  <div class="pair">
    <NumberField
      label="Spacing"
      unit="µm"
      name="spacing"
      value={edit @spacing}
      on.input={entry.set_spacing(@spacing)}
    />
    <NumberField
      label="Tolerance"
      unit="µm either way"
      name="tolerance"
      value={edit @tolerance}
      on.input={entry.set_tolerance(@tolerance)}
    />
  </div>
}
