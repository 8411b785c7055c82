// Where a job stands. A draft expires if its period passes before it's published.
pub table Status | label: Str  | tone: Literal {
  draft          | "Draft"     | "warning"
  under_way      | "Under way" | "danger"
  published      | "Published" | "primary"
  finished       | "Finished"  | "success"
  expired        | "Expired"   | "muted"
  cancelled      | "Cancelled" | "muted"
}

pub fn Status.is_current(self) -> Bool { self is :draft | :published | :under_way }
