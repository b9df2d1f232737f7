// What a planner fills in for an invitation, whether it's sent by hand or with the plan.

pub const terms_hint =
  "Every invited label reads this, so leave out their names. It can't be changed later."

pub view DaysField() {
  <label>
    "Time to answer"
    <select name="days" value="7">
      <option value="3">"3 days"</option>
      <option value="7">"A week"</option>
      <option value="14">"Two weeks"</option>
    </select>
  </label>
}
