// What a visitor sees: what the app is for, and the form to sign in.
import ./sign_in { SignInForm }
import ./tones { Tone }

const illustration: List<(Tone, Text)> = [
  (:proved, "Emmy ✓"), (:proved, "Emmy ✓"), (:impossible, "∅"), (:claimed, "Camille"),
  (:claimed, "Sophus"), (:overlap, "Sophus\nCamille"), (:impossible, "∅"), (:gap, "gap"),
]

pub view Welcome() {
  <main class="welcome">
    <div class="stack">
      <h1>"Dividing Up the Cases"</h1>
      <p>
        "Split a long proof by a few yes-or-no properties. See which cases nobody has taken, and which two of you are both working on."
      </p>
      <div class="illustration" aria-hidden="true">
        for at, cell in illustration key at { <span class="tone-{cell.0.name}">{cell.1}</span> }
      </div>
    </div>
    <SignInForm/>
  </main>
}
