// Routes that a bursar can start from.
import ../share/scheme { Condition, Route }

pub fn routes() -> List<Route> {
  [
    Route {
      name: "Low household income",
      conditions: [enrolled, no_sponsor, low_income, resident],
    },
    Route { name: "Care leaver", conditions: [enrolled, in_care, under_26] },
    Route { name: "Unpaid carer", conditions: [enrolled, no_sponsor, carer, allowance] },
    Route { name: "Refugee or asylum seeker", conditions: [enrolled, no_sponsor, refugee] },
  ]
}

const enrolled = Condition {
  question: "Are you enrolled for at least 60 credits this year?",
  hint: "Your credits are on your enrollment letter, and the Registry can confirm them.",
}

const no_sponsor = Condition {
  question: "Does a sponsor or an employer pay your fees?",
  hint: "Look for a sponsor's name on your fee statement. A student loan doesn't count.",
  met_by: :no,
}

const low_income = Condition {
  question: "Was your household income under £25,000 last tax year?",
  hint: "Use the figure before tax. It's on your student finance letter, or on each earner's P60.",
}

const resident = Condition {
  question: "Have you lived in the UK for the last three years?",
  hint: "Count back from the first day of your course. Holidays abroad don't break the three years.",
}

const in_care = Condition {
  question: "Were you in local authority care for three months or more?",
  hint: "Your council's leaving care team can give you the dates in a letter.",
}

const under_26 = Condition { question: "Were you under 26 on the first day of your course?" }

const carer = Condition {
  question: "Do you care for someone, unpaid, for 20 hours a week or more?",
  hint: "Include help with meals, medicines, travel and appointments in an ordinary week.",
}

const allowance = Condition {
  question: "Does the person you care for get a disability benefit?",
  hint: "Ask to see their latest award letter.",
}

const refugee = Condition {
  question: "Do you have refugee status, or an asylum claim in progress?",
  hint: "It's stated on your Home Office letter. The international office can go through it with you.",
}
