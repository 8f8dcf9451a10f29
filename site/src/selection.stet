// The site or the engineer that's been picked, to be explained.
import ./rules/region { Id }

pub type Subject = site(Id) | engineer(Id)

pub var subject: Subject? = none

pub fn pick(picked: Subject) { @subject = picked }

pub fn clear() { @subject = none }
