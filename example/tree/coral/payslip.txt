A stand-in for payslip.txt.
