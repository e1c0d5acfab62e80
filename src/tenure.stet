// When the domain was the group's.

// The group had the domain strictly between these two times. None leaves that side open.
pub data Tenure { gained: Moment? = none, lost: Moment? = none }
