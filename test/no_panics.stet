// A caller may say `must not panic`, and can then only use functions that meet it. Here that line
// covers every module that a schedule is made of, and so any function that's added to them. It's
// kept outside the package's own files, or each importer would have to prove it again.

must not panic

import /kernel/schedule
