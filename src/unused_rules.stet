// Finds the rules in the policy's `repeats_by_course` that no file has a graded attempt for.
import ./policy { Policy }
import ./transcripts { Transcript }

// A name in `repeats_by_course`. `is_taken` means that the course has rows, but only ungraded ones.
pub data UnusedRule { name: Text, is_taken: Bool }

// The courses that some file has a graded attempt at, and those that some file has only ungraded.
data CourseKeys { graded: Set<Text>, ungraded: Set<Text> }

// Returns them in the policy's order.
pub fn find(files: Map<Text, Transcript>, rules: Policy) -> List<UnusedRule> {
  claim result.map(unused => unused.name)
    == rules.repeats_by_course.entry_list()
      .filter(entry => not is_graded(entry.key, files))
      .map(entry => entry.value.name)

  taken = courses_taken(files)
  rules.repeats_by_course.entry_list()
    .filter(entry => not taken.graded.has(entry.key))
    .map(entry => UnusedRule { name: entry.value.name, is_taken: taken.ungraded.has(entry.key) })
}

fn courses_taken(files: Map<Text, Transcript>) -> CourseKeys {
  claim every key: Text { result.graded.has(key) == is_graded(key, files) }

  var graded = Set<Text>(), ungraded = Set<Text>()
  for _, transcript in files {
    for key, course in transcript.courses {
      if course.attempts.is_empty() { ungraded.add(key) } else { graded.add(key) }
    }
  }

  CourseKeys { graded, ungraded }
}

spec fn is_graded(course_key: Text, files: Map<Text, Transcript>) -> Bool {
  any _, transcript in files {
    transcript.courses.get(course_key) is some(course) and course.attempts.size > 0
  }
}
