// What a visitor sees before they sign in.
import ./sign_in { SignInForm }

pub view Welcome() {
  <main class="welcome">
    <div class="stack">
      <Landscape/>
      <h1>"Carrying Answers Back"</h1>
      <p>
        "Field agents bring in farmers' questions, an agronomist answers them, and each answer stays open until every village that asked has heard it."
      </p>
    </div>
    <SignInForm/>
  </main>
}

// A path that leads past an acacia to a village.
view Landscape() {
  <svg class="landscape" viewBox="0 0 400 200" aria-hidden="true">
    <rect width="400" height="200" fill="#f6e3b8"/>
    <circle cx="300" cy="58" r="30" fill="#e9a23b"/>
    <path d="M0 140Q100 118 210 134T400 126V200H0Z" fill="#dcae6e"/>
    <path d="M0 166Q140 142 260 160T400 156V200H0Z" fill="#b9693a"/>
    <path d="M282 124h26v19h-26zM316 128h20v16h-20z" fill="#8a4a28"/>
    <path d="M277 125l18-19 18 19zM312 129l14-15 14 15z" fill="#5c3a21"/>
    <path
      d="M150 198Q250 184 222 164T284 146"
      fill="none"
      stroke="#fff6e0"
      stroke-width="3"
      stroke-linecap="round"
      stroke-dasharray="1 8"
    />
    <path
      d="M100 160V112L76 78M100 116l26-40M100 112V76"
      fill="none"
      stroke="#4a3220"
      stroke-width="5"
      stroke-linecap="round"
    />
    <path d="M34 80Q44 58 76 58Q100 42 128 56Q160 56 170 78Q100 88 34 80Z" fill="#3d6b2f"/>
  </svg>
}
