// What a visitor sees. The faces here are nobody's, since a visitor hasn't met anyone yet.
import /share/look { Look }
import ./layout { app_name }
import ./portrait { Portrait }
import ./sign_in { SignInForm }

const strangers: List<Look> = [
  Look { creature: :frog, color: :mint, accessory: :crown },
  Look { creature: :person, color: :cocoa, accessory: :glasses },
  Look { creature: :bear, color: :sunshine, accessory: :mask },
  Look { creature: :rabbit, color: :sky, accessory: :nothing },
  Look { creature: :cat, color: :bubblegum, accessory: :cap },
]

pub view Strangers() {
  <div class="strangers">
    for i, look in strangers key i { <Portrait look={look}/> }
  </div>
}

pub view Welcome() {
  <div class="welcome">
    <Strangers/>
    <h1>{app_name}</h1>
    <p>
      "Check off the episodes you've seen, in any order, and get a character guide that never tells you more than they did."
    </p>
    <SignInForm/>
  </div>
}
