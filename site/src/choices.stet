// What a candidate has filled in so far for a new code.
import time
import ../../share/marks { Marks, Subject }
import ../../share/question { Extent, Question, Subjects }
import ../../share/terms { Detail, Recipient, Terms }

pub table Kind | title: Str  | hint: Str {
  threshold    | "Yes or no" | "Does a total reach a threshold?"
  total        | "A total"   | "The sum, without the marks in it"
  marks        | "Marks"     | "The mark in each subject you pick"
}

// The groups of subjects (tổ hợp) that colleges most often admit by.
pub table Group | title: Str | subjects: [Subject] {
  a00           | "A00"      | [:math, :physics, :chemistry]
  a01           | "A01"      | [:math, :physics, :foreign_language]
  b00           | "B00"      | [:math, :chemistry, :biology]
  c00           | "C00"      | [:literature, :history, :geography]
  c01           | "C01"      | [:literature, :math, :physics]
  d01           | "D01"      | [:literature, :math, :foreign_language]
  d07           | "D07"      | [:math, :chemistry, :foreign_language]
}

// The form starts with the kind that says least.
pub data Choices {
  recipient: Text = "",
  kind: Kind = :threshold,
  subjects: Set<Subject> = Set(),
  threshold: Text = "",
  details: Set<Detail> = Set.of([:name]),
  last_day: time.Date? = none,
}

pub type Progress = ready(Terms) | needs(Text)

// A subject whose mark has just been removed has no box to untick, so it's left out.
pub fn Choices.progress(self, own: Marks) -> Progress {
  recipient =
    Recipient.of(@recipient.trim()) else return :needs("Say who it's for, in up to 120 characters.")
  subjects = Subjects.of(Subject.all.filter(subject => @subjects.has(subject) and own.has(subject)))
    else return :needs("Choose at least one subject.")
  extent = @extent() else return :needs("Enter the threshold, with at most two decimals.")
  question = Question { subjects, extent }
  if question.problem() is some(problem) { return :needs(problem) }
  :ready(Terms { recipient, question, details: @details, last_day: @last_day })
}

fn Choices.extent(self) -> Extent? {
  match @kind {
    :threshold => :threshold(try marks.read_points(@threshold))
    :total => :total
    :marks => :marks
  }
}
