// Chooses the survey type that's viewed, or all of them.
import ../rules/results { all_surveys }
import ../rules/survey_types { SurveyType }

pub view TypePicker(types: [SurveyType], chosen: Text?, on.choose: Text?) {
  <div class="type-picker" role="group" aria-label="Survey to view">
    <button class="small" aria-pressed={chosen is none} on.click={on.choose(none)}>
      {all_surveys}
    </button>
    for it in types {
      <button class="small" aria-pressed={chosen == it.id} on.click={on.choose(it.id)}>
        {it.name}
      </button>
    }
  </div>
}
