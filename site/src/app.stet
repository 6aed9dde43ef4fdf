import ./drawing/parts { Hatches, PartNames, Parts }
import ./samples/elbow

view Page() {
  live section = elbow.drawing()

  <main class="flow">
    <h1>"Will these parts fit?"</h1>
    <Hatches/>
    <svg viewBox="60 -160 780 350" role="img" aria-label="Cross section">
      <Parts parts={@section.parts}/>
      <PartNames parts={@section.parts}/>
    </svg>
  </main>
}
