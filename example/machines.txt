dimension os = Mac13 Mac14 Win7 Win11 Linux
dimension build = Release Debug

group Mac = Mac13 Mac14
group Win = Win7 Win11
group Posix = Mac Linux

machine mac-rel = Mac13 Release
machine mac-dbg = Mac14 Debug
machine win-rel = Win11 Release
machine linux-dbg = Linux Debug
