import geometry/job { Cabinet, Hinged, Job, Name, Settings }
import geometry/model { Sketch }
import geometry/plan

test "an explanation is the model's" (sketch: Sketch, hinged: Hinged) {
  settings = Settings { ..sketch.settings(), fit: true }
  for hinges in 0..=7 {
    cabinet = Cabinet { ..sketch.cabinet(hinges, hinged), overlay: 0 }
    cabinets = Map.of_pairs<Name, Cabinet>([("a", cabinet)])
    planned = plan.plan_job(Job { settings, cabinets }) catch _ { continue }
    expect explanation(planned)
      == model.explain(settings, cabinet).map(line => "a: {line}\n").join("")
  }
}
